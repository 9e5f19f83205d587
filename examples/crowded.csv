name,place in
Ava,Ms Ito
Ben,Ms Ito
Cal,Ms Ito
Dee,Ms Ito
Eve,Ms Ito
Fay,Ms Ito
Gus,Ms Ito
Hal,Ms Ito
Ivy,Ms Ito
Jon,Ms Ito
Kit,Ms Ito
Leo,
