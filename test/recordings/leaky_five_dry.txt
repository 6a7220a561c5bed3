0 0 0 -5 0 -5 0 0 0 0 0 0 0 0 0 0 0 0 0 5 0 0 0 0 0 0 0 0 0 0 0 0 0 5 0 0 0 5 0 -5 0 0 0 0 0 0 0 0 0 0 0 0 0 0 0 0 0 0 0 0 0 0 0 0 0 0 0 0 0 5 0 0 5 0 0 0 0 0 0 0 0 0 5 0 0 0 0 0 0 0 0 0 0 0 0 0 0 -5 0 0
0 0 0 0 0 0 0 0 5 0 0 0 0 0 0 -5 0 0 0 0 0 0 0 0 0 0 0 0 0 0 0 0 0 0 -5 5 0 0 0 0 0 0 0 0 0 0 0 0 0 0 0 0 0 0 0 0 0 5 0 0 0 0 0 0 0 0 0 0 0 0 0 0 0 0 0 0 5 0 0 0 0 0 0 0 0 0 0 0 0 0 0 0 0 0 0 0 0 0 0 0
0 0 0 0 0 0 0 0 0 0 0 0 0 0 0 0 0 5 0 0 0 0 0 0 0 0 0 0 0 0 -5 0 0 0 0 0 0 0 0 0 5 0 0 0 0 0 0 0 0 0 570 560 555 550 540 535 530 520 515 505 500 490 485 475 470 460 455 445 440 435 430 420 415 410 400 395 390 385 380 380 375 370 365 360 360 355 350 350 350 345 345 345 340 340 340 340 335 340 335 335
335 330 330 330 325 325 325 320 325 320 315 315 310 305 300 300 300 295 290 285 285 280 280 275 270 265 260 260 255 250 245 240 235 235 235 230 225 225 225 225 220 215 220 215 220 215 215 215 215 215 215 215 215 215 215 220 220 220 220 225 225 225 225 225 225 225 225* 225* 225 225 225 225 220 220 220 215 215 215 210 210 205 205 200 195 195 195 190 190 185 180 180 180 175 170 170 165 170 165 165 165
160 160 165 160 160 165 165 165 165 165 170 170 170 170 175 175 175 175 180 180 180 185 185 185 185 190 190 185 190 185 190 185 185 185 185 185 185 180 180 180 175 175 170 170 165 165 160 160 160 155 155 155 150 150 150 145 145 145 145 145 140 145 145 140 140 145 140 140 135 140 140 140 140 140 140 140 140 140 140 140 135 140 135 140 135 140 135 135 140 140 135 135 135 135 135 135 140 135 135 135
130 135 135 135 135 135 135 135 135 135 135 135 135 135 135 135 135 135 135 135 135 135 135 135 135 135 140 140 140 140 140 145 145 145 150 150 150 155 155 155 160 165 165 165 170 170 170 170 170 170 170 170 170 170 170 170 170 170 165 165 165 160 160 155 155 155 150 145 150 145 145 140 135 140 135 130 135 130 130 135 130 130 130 130 130 135 135 135 135 135 140 140 145 145 150 145 150 150 155 155
160 160 160 160 165 165 165 165 170 170 170 170 170 170 170 165 165 165 165 160 160 160 155 155 155 150 155 150 145 145 140 140 140 135 135 135 130 130 130 130 130 130 130 130 130 130 130 135 135 135 140 140 140 145 145 145 150 150 150 155 155 155 160 160 160 165 165 170* 170* 170 170 170 165 170 165 170 170 165 165 160 160 160 155 160 155 150 150 150 145 145 140 140 140 135 135 135 135 130 130 130
130 130 130 125 130 130 130 135 135 135 140 135 140 140 140 145 145 145 150 150 155 155 160 160 160 160 165 165 165 170 165 165 170 170 165 165 165 165 165 160 160 160 155 155 155 150 150 150 145 145 145 140 135 135 135 135 130 130 130 130 130 130 130 125 130 130 125 125 130 130 130 130 130 130 130 130 130 130 130 130 130 125 130 125 130 130 125 125 130 130 130 130 130 130 130 125 130 130 130 130
130 130 130 130 125 130 130 130 130 125 130 130 130 130 130 125 130 130 125 130 130 125 130 130 130 130 130 130 130 135 135 135 140 140 140 145 145 150 150 150 155 155 155 155 160 160 160 165 165 165 170 170 165 170 170 170 170 165 165 165 160 165 160 160 160 155 150 150 150 145 140 145 140 135 135 140 135 130 135 130 125 130 130 130 130 130 130 130 130 130 135 135 135 140 140 140 145 145 150 145
150 155 155 160 160 160 160 165 165 165 165 170 170 170 170 165 165 165 165 165 160 165 160 155 155 155 155 155 150 145 145 145 145 140 135 135 135 130 135 130 130 130 130 130 130 130 130 125 130 130 130 130 140 135 140 140 145 145 145 150 150 150 155 155 155 160 160 165 165 165 165* 170* 170 170 170 170 170 165 165 170 165 160 165 160 155 160 155 155 150 150 150 145 145 140 140 135 135 135 135 130
130 130 130 130 130 125 130 130 130 130 135 135 135 135 135 140 140 140 145 145 150 150 150 155 155 160 160 160 165 160 165 165 165 170 165 165 165 165 165 165 165 160 165 160 160 155 155 150 150 150 145 145 145 140 140 135 135 135 135 135 130 130 130 130 125 125 130 130 130 125 130 130 130 125 130 130 125 130 130 125 125 130 130 130 130 125 130 130 130 130 130 130 130 125 130 130 130 130 125 130
130 130 130 125 130 130 130 130 130 130 130 130 125 130 125 125 125 130 125 130 125 130 130 130 130 125 130 130 130 130 125 130 130 130 135 140 135 140 140 140 145 150 150 150 155 155 155 160 160 160 160 160 165 165 170 170 165 170 170 165 165 165 165 165 160 160 160 155 155 155 150 150 145 145 145 140 140 135 135 135 135 130 130 130 125 130 130 125 130 125 130 130 130 130 135 135 135 135 140 140
140 145 145 150 155 150 155 160 155 160 160 160 165 165 165 165 165 165 165 165 165 165 165 160 160 160 160 160 155 155 155 150 150 145 145 145 140 140 135 135 135 130 130 130 130 130 130 125 130 130 130 130 130 130 135 135 135 135 140 140 140 145 145 150 150 150 155 155 155 160 160 160 160 165 165* 165* 165 165 170 165 165 165 165 165 165 160 160 160 160 155 155 150 150 150 150 145 145 140 140 140
135 135 135 130 130 130 125 125 130 125 130 130 130 130 130 130 135 135 135 135 140 140 140 145 145 150 150 150 155 160 160 160 160 165 160 165 165 165 165 170 165 165 165 165 165 165 160 160 160 155 155 155 150 150 150 150 145 145 140 140 140 135 135 130 130 130 130 130 130 130 125 125 130 130 125 130 125 130 130 130 125 130 130 125 125 130 130 125 125 130 125 125 125 130 125 130 125 130 125 125
130 130 130 125 130 130 130 125 130 130 125 130 130 130 130 130 125 125 130 125 125 125 130 130 125 130 130 130 125 130 130 125 125 130 130 130 130 130 130 135 135 140 140 140 140 145 145 150 150 150 155 155 155 160 160 160 160 165 165 165 165 170 170 170 165 165 165 165 165 160 160 160 155 155 155 150 150 150 145 145 140 140 140 135 135 130 130 130 130 130 130 130 125 125 130 130 130 130 130 130
135 135 135 140 140 140 145 145 150 150 150 155 155 155 160 160 160 160 165 165 165 165 165 165 165 165 165 165 165 160 160 160 155 155 155 155 150 150 150 145 145 140 135 140 135 135 135 130 130 130 130 130 125 130 125 125 125 130 130 130 130 135 135 135 135 140 140 145 145 150 150 150 150 155 160 160 160 160 165 165 165* 165* 165 165 165 165 165 165 165 165 160 160 160 155 155 155 155 150 150 150
145 145 140 140 135 140 135 130 135 130 130 125 130 130 125 125 125 125 125 130 130 130 130 135 135 135 140 140 140 140 145 150 150 150 155 155 155 160 160 160 165 160 165 165 160 165 165 165 165 165 160 160 160 160 160 155 155 155 150 150 150 145 145 145 140 140 135 135 135 135 130 130 125 125 125 125 125 130 130 125 130 130 125 125 125 130 125 130 125 125 125 125 130 130 130 130 125 125 130 125
125 125 130 125 130 125 130 125 125 125 130 125 125 130 130 125 130 125 125 125 125 130 125 125 130 125 125 130 125 130 130 125 130 125 125 125 125 125 125 130 130 130 130 130 130 130 135 135 135 140 140 140 145 145 150 150 150 155 160 160 160 160 165 165 165 165 165 165 165 165 165 165 165 160 160 160 160 160 160 155 155 150 150 150 150 145 145 140 140 135 135 130 130 130 130 130 130 130 125 125
125 130 130 130 130 125 135 135 135 135 135 135 140 140 145 145 150 150 155 155 160 155 160 160 160 165 165 165 165 165 165 165 165 165 165 165 160 160 155 155 155 155 155 150 150 145 145 140 140 135 135 135 135 135 130 130 130 130 130 125 125 130 125 125 125 130 130 130 130 130 135 140 135 140 145 145 145 150 150 150 155 155 160 160 160 160 160 165* 165* 165 165 165 165 165 165 160 160 165 160 160
160 155 160 155 150 150 145 145 145 140 140 140 135 135 135 130 130 130 130 130 125 130 125 125 130 125 130 125 130 130 130 130 135 135 140 140 140 140 145 145 150 150 150 155 155 155 160 160 160 165 160 165 165 165 165 165 165 160 160 160 160 160 160 155 155 150 150 150 145 145 145 140 140 140 135 135 135 130 130 130 125 125 125 125 125 130 125 130 130 125 125 130 130 125 125 130 130 125 125 125
125 125 130 125 125 130 130 125 125 125 125 125 125 125 125 125 125 125 130 130 125 125 130 125 125 125 125 125 125 125 125 125 125 130 125 125 130 125 125 125 125 125 125 125 125 130 125 125 125 125 130 130 130 130 130 135 135 140 140 145 145 145 145 150 150 155 155 155 155 160 160 160 165 165 165 165 165 165 165 165 165 160 165 160 160 160 160 155 150 150 150 145 145 140 140 140 140 140 135 135
135 130 130 125 125 125 125 125 125 125 125 125 125 130 130 135 130 135 140 135 140 140 145 145 150 145 150 155 155 155 160 160 160 160 160 160 165 160 165 165 165 165 160 165 160 160 155 160 155 155 155 150 150 145 145 145 140 140 140 135 135 135 130 130 130 130 125 125 130 125 125 125 125 125 125 130 130 135 135 135 135 140 140 140 145 145 145 150 150 150 155 155 160 160 160 165 165* 165* 165 165
165 165 165 165 165 165 160 160 160 160 155 155 150 150 150 145 145 140 140 140 135 135 135 135 135 130 130 130 130 125 125 125 125 125 125 125 130 130 130 130 135 135 135 135 140 140 145 145 145 145 150 150 155 155 155 160 160 160 160 160 160 165 165 165 160 160 160 160 160 160 160 155 155 150 155 150 145 145 145 140 140 135 135 135 135 130 130 130 130 125 125 125 125 125 125 125 125 125 125 125
125 125 130 125 125 125 125 125 125 125 125 125 125 125 125 125 125 125 130 125 125 125 125 125 125 125 125 125 125 125 125 125 125 130 125 125 125 125 125 125 125 125 125 125 125 125 125 125 125 125 125 125 125 125 125 125 125 125 130 130 130 130 130 130 130 135 135 135 135 140 145 145 150 145 150 155 155 155 160 160 160 160 160 165 165 165 165 165 165 160 165 160 160 160 160 160 155 155 155 150
150 145 145 145 140 140 135 135 135 130 130 130 130 130 125 125 125 125 125 125 125 125 130 130 130 130 130 135 135 135 140 140 140 145 145 150 150 150 155 155 155 155 160 160 160 165 165 160 165 165 160 160 160 160 160 160 160 155 160 150 150 150 150 145 145 140 140 140 140 135 135 135 130 130 130 130 130 125 125 125 125 125 125 125 130 130 130 130 130 135 135 135 140 140 145 145 145 145 150 150
150 155 155 160 160 160 160* 160* 160 165 165 165 165 165 165 160 160 165 160 160 155 155 150 150 150 145 145 140 140 140 135 135 135 135 130 130 125 130 130 125 125 120 125 125 125 130 125 130 130 130 130 135 130 135 140 140 140 140 145 145 150 150 150 155 155 155 155 160 160 160 160 160 160 165 160 160 165 160 160 160 160 155 155 150 150 150 150 145 145 140 140 140 135 135 135 135 130 130 125 125
125 125 125 125 125 125 125 125 125 125 125 125 125 125 125 125 125 125 125 125 125 125 125 125 125 125 125 125 125 125 125 125 125 125 125 125 125 125 125 125 125 125 125 125 125 125 125 125 125 125 125 125 125 125 125 125 125 125 125 125 125 125 125 125 125 125 125 125 125 125 125 125 125 130 130 130 130 135 135 140 140 140 145 145 145 150 150 150 155 155 160 160 160 160 165 165 165 160 165 165
165 165 160 160 160 160 155 155 155 150 150 145 150 145 145 145 140 140 135 135 130 135 130 130 125 125 125 125 125 125 125 125 125 130 125 130 130 130 135 135 135 135 140 140 140 145 145 150 150 150 150 0 0 0 0 0 0 0 0 0 0 0 0 0 0 0 0 0 0 0 0 0 0 0 0 0 0 0 0 0 0 0 0 0 0 0 0 0 0 0 0 0 0 0 0 0 0 0 0 0
5 0 0 0 0 0 0 0 0 0 0 0 0 0 0 0 0 0 0 0 0 0 0 0 0 0 0 0 0 0 0 0 0 0 0 0 0 0 0 0 0 0 0 0 0 0 0 0 0 0 0 0 0 0 0 0 0 0 0 0 0 0 0 0 0 0 5 0 0 0 0 0 0 0 0 0 0 0 0 0 0 0 0 0 0 0 0 0 0 0 0 -5 0 0 -5 0 0 0 -5 0
0 0 0 0 0 0 0 0 0 0 0 0 0 0 0 0 0 0 0 0 0 0 0 0 0 0 0 0 0 0 0 0 0 0 0 0 0 0 0 0 0 0 0 0 0 0 0 0 0 0 0 0 0 0 0 0 0 0 0 0 0 0 -5 0 0 0 0 0 5 0 0 0 0 0 0 0 0 0 0 0 0 0 0 0 0 0 0 0 0 0 0 0 0 0 0 0 0 0 0 5
