tick 112: jumped at pixel 232, 79
tick 152: landed at pixel 304, 82
tick 320: jumped at pixel 508, 77
tick 328: hit a ceiling at pixel 508, 48
tick 332: landed at pixel 508, 50
tick 414: was crushed at pixel 588, 50
|                              #####     |
|                              #####     |
|                ...           #####     |
|               .. .             ......  |
|     .....     .  ..          -----#####|
| ..../##cd.....    .ooooooooooo..       |
|##############                ##########|
|##############                ##########|
|##############                ##########|
