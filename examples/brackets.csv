machine,cycle_seconds,failures_per_hour,repair_minutes,spaces,floor_space,scrap_percent
Saw,26,0.5,4,2,6,100
Press,28,2,2,1,8,100
Weld,30,1.5,3,0,3,50
Paint,29,1,5,1,10,100
Pack,22,3,1,,,0
