machine,cycle_seconds,failures_per_hour,repair_minutes,spaces,floor_space,scrap_percent
Op10,49,0.4,6.3,0,5,50
Op20,57,0.6,4.4,2,10,50
Op30,56,1.0,6.1,1,4,10
Op40,50,0.3,1.2,2,5,100
Op50,55,0.6,4.0,0,10,0
Op60,57,1.0,4.5,2,7,10
Op70,55,0.6,4.2,1,7,25
Op80,58,1.8,7.5,0,10,0
Op90,46,1.5,7.3,0,8,100
Op100,58,1.8,2.3,1,12,25
Op110,58,1.9,3.8,2,11,0
Op120,56,1.6,3.9,1,7,10
Op130,56,1.6,6.2,1,12,0
Op140,46,1.6,4.6,1,12,50
Op150,56,0.3,1.3,1,11,100
Op160,55,0.5,4.5,2,10,0
Op170,58,1.2,3.8,0,12,25
Op180,52,1.8,5.6,2,9,100
Op190,51,1.6,6.7,2,4,100
Op200,57,1.2,4.0,0,12,0
Op210,54,1.2,7.6,1,9,50
Op220,51,0.8,4.8,1,9,100
Op230,52,1.3,6.6,2,9,10
Op240,58,0.4,4.9,2,6,25
Op250,46,1.8,4.2,0,5,25
Op260,46,1.6,2.3,0,8,25
Op270,47,0.7,7.7,0,6,25
Op280,52,1.5,4.5,2,8,0
Op290,51,0.8,6.6,0,8,25
Op300,46,0.7,6.1,,,10
