machine,cycle_seconds,failures_per_hour,repair_minutes,spaces,floor_space,scrap_percent
Unscrambler,2,1.9,1.4,18,105,0
Rinser,2,3.8,1.7,10,214,100
Filler,2,4.2,1.5,12,261,10
Capper,2,3.7,1.8,5,201,50
Labeler,2,2.2,2.0,6,288,0
Packer,2,2.2,1.9,,,25
