name,Gender,This year,friends
Ava,F,Oak,Ben
Ben,M,Oak,Ava
Cal,M,Elm,Dee
Dee,F,Elm,Cal
Eve,F,Oak,Gus
Fay,F,Elm,Hal
Gus,M,Elm,Eve
Hal,M,Oak,Fay
