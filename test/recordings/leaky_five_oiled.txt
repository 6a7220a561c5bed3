0 0 0 0 0 0 0 0 0 0 0 0 0 0 0 0 0 0 0 0 0 0 0 0 0 0 0 0 0 0 0 0 0 0 0 0 0 0 0 0 0 0 0 -5 0 0 0 0 0 0 0 0 0 0 0 0 0 0 0 0 0 0 0 0 0 0 0 0 0 0 5 5 0 0 0 0 0 0 5 0 0 0 0 0 0 0 0 0 0 0 0 0 0 0 0 0 0 0 0 0
-5 0 0 0 0 0 0 0 0 0 0 0 0 0 0 -5 0 0 0 0 0 0 0 -5 0 0 0 0 0 0 0 0 0 0 0 0 0 5 0 0 0 0 0 0 0 0 0 0 0 0 0 0 0 0 -5 0 0 0 0 0 0 0 0 0 0 0 0 0 0 0 0 0 0 0 0 0 0 0 0 0 0 0 0 0 0 0 0 0 0 0 0 0 0 0 0 0 0 0 0 0
0 0 0 0 0 0 0 0 0 0 0 0 0 0 0 0 0 0 0 0 0 0 0 0 0 0 0 0 0 0 0 0 -5 0 0 0 0 0 0 0 0 -5 0 0 0 0 0 0 0 0 545 540 535 530 525 520 515 510 510 505 500 495 495 490 485 480 475 470 465 460 455 450 445 440 435 430 425 415 410 405 395 390 385 380 375 370 360 355 355 350 345 335 335 330 325 320 315 310 310 305
305 300 300 300 295 295 295 290 295 290 290 295 290 290 290 290 290 290 290 290 290 290 285 285 285* 285* 280 280 280 275 275 270 270 265 260 260 260 255 255 250 245 240 240 235 230 230 225 220 220 215 210 210 205 205 200 200 200 195 195 195 190 195 190 195 195 195 190 195 195 195 200 200 200 200 200 200 205 205 205 205 210 210 210 210 210 210 210 205 210 210 205 205 205 200 200 200 195 195 190 190
190 185 185 180 180 175 175 170 170 165 165 165 160 160 160 160 155 155 155 155 150 155 155 150 150 150 150 150 155 150 150 150 150 150 150 145 150 145 145 145 145 145 145 145 140 145 145 145 145 140 145 145 145 140 140 145 145 140 140 145 140 140 140 140 140 140 140 140 140 140 140 140 140 140 140 140 140 140 140 140 135 140 140 140 140 145 145 145 145 145 150 150 155 155 155 160 160 165 165 165
170 170 170 175 170 175 175 175 175 175 175 175 175 175 170 170 170 165 165 160 160 160 155 155 155 150 145 145 145 145 140 135 140 135 135 135 135 135 130 135 135 135 135 135 135 135 135 140 140 140 145 145 145 150 150 155 155 155 160 160 160 165 165 165 170 170 170 170 170 170 170 170 170 170 165 165 165 165 160 160 155 160 155 155 150 150 145 145 145 140 135 135 135 135 130 135 135 130 130 130
130 130 135 130 130 135 135 140 140 140 140 145 145 150 150 150 155 155 160 160 160 165 165 170 165 165* 170* 170 170 170 170 170 170 170 165 165 160 165 160 160 160 155 155 150 150 150 145 145 140 140 140 135 135 135 130 130 130 135 125 130 130 130 135 130 130 130 135 135 135 140 140 140 145 145 145 150 150 155 155 155 160 160 160 165 165 165 165 165 170 170 165 165 165 165 165 165 165 160 165 160
160 155 155 155 150 150 145 145 140 140 140 135 135 135 130 130 130 130 130 130 130 130 130 130 130 130 130 130 130 130 130 130 130 130 130 130 130 130 130 135 130 130 130 130 130 130 130 130 130 130 130 130 130 130 130 130 130 130 130 130 130 125 130 130 130 130 130 125 130 130 130 130 130 130 130 130 130 130 130 130 130 130 130 130 130 130 135 135 135 135 135 140 140 145 145 150 150 155 155 155
160 160 160 165 165 165 170 170 170 170 170 165 170 170 165 165 165 165 160 160 160 155 155 155 155 150 145 145 145 140 140 140 135 135 130 130 135 130 130 130 130 130 130 130 130 130 130 135 130 140 135 140 140 145 145 150 150 150 155 155 155 160 160 160 165 160 165 165 165 165 165 170 170 165 170 165 165 160 165 160 160 160 155 155 155 150 150 145 145 140 145 140 140 135 135 135 130 130 130 130
130 125 130 130 125 130 130 130 135 135 135 140 140 140 145 145 150 150 150 155 155 160 160 160 165 160 165 165* 165* 165 165 170 170 170 165 165 165 165 165 160 160 160 160 155 155 150 150 150 150 145 140 140 135 135 135 135 135 135 130 130 130 130 130 130 130 130 130 130 130 135 135 135 140 140 140 145 145 145 150 150 150 150 160 160 160 165 165 165 165 165 165 165 165 165 170 165 165 165 165 165
160 160 155 155 155 155 150 150 150 145 145 140 140 140 135 135 130 135 130 130 130 125 130 130 130 125 130 130 125 125 130 130 130 130 130 130 130 130 130 125 130 130 130 130 130 125 130 130 130 130 130 125 125 125 125 130 130 130 130 130 125 130 130 130 130 130 125 130 125 125 130 130 130 125 130 130 130 130 130 125 125 125 130 130 130 130 130 130 130 130 130 135 135 135 140 140 145 145 145 150
155 150 155 160 160 160 160 160 165 165 170 165 170 170 165 170 165 165 165 165 160 160 160 160 155 155 150 150 150 150 145 145 140 140 140 135 135 135 130 130 130 125 125 130 130 130 125 130 130 130 130 130 130 135 135 140 140 145 145 145 150 150 150 155 155 155 160 160 165 160 165 165 165 170 165 165 165 165 165 165 160 160 160 160 155 155 155 155 150 150 150 145 145 140 135 135 135 135 130 130
130 130 130 130 130 130 125 130 130 130 130 130 135 135 135 135 140 140 145 145 150 150 150 155 155 155 155 155 165 165 165 165* 165* 170 170 170 170 165 165 170 165 165 165 160 160 160 160 155 155 150 150 150 145 140 140 140 140 140 135 135 130 130 130 130 130 125 130 125 130 130 130 130 135 130 135 135 135 135 140 140 145 145 150 150 155 155 155 160 160 160 160 165 165 165 165 165 165 170 165 165
165 165 165 165 160 160 160 155 155 150 150 150 145 145 145 140 140 140 135 135 135 130 130 130 130 130 125 125 130 130 130 130 130 125 130 125 130 130 130 130 130 125 130 125 130 130 130 130 125 130 125 130 125 130 130 125 130 130 125 130 130 130 130 130 130 130 125 125 130 130 125 125 125 130 130 125 130 130 130 125 130 125 130 125 130 130 130 130 130 130 130 130 130 130 130 130 135 135 140 140
140 140 145 145 150 150 150 155 155 155 160 160 165 160 165 165 165 170 165 165 170 165 165 165 165 165 160 160 160 160 155 155 150 150 150 145 145 145 140 135 135 135 130 130 130 130 130 130 125 125 125 130 130 125 130 130 130 135 135 135 140 140 140 145 145 145 150 150 150 155 155 160 160 160 160 165 165 165 165 165 165 165 165 165 165 160 165 160 160 155 155 155 155 150 150 145 145 145 140 140
140 140 135 130 135 130 130 130 130 130 130 125 130 125 130 125 130 130 135 135 135 135 140 140 140 145 145 150 150 150 155 155 160 160 160 165 165 165* 165* 165 165 165 170 165 165 165 165 165 160 160 160 160 155 155 155 150 150 145 145 140 140 140 140 135 135 130 130 125 130 130 125 130 125 130 130 130 130 130 130 130 135 135 140 135 140 140 145 145 145 150 150 150 155 160 160 160 160 165 165 170
165 165 165 165 165 165 165 165 160 160 160 160 155 155 155 150 150 150 145 145 145 140 135 135 135 135 135 130 130 130 130 130 125 125 130 125 125 130 125 125 130 125 125 125 125 125 125 125 130 125 130 130 130 130 125 125 125 125 125 125 125 125 125 125 125 130 125 125 130 125 125 125 130 130 125 125 125 130 125 125 130 125 125 125 130 125 125 125 125 125 130 125 130 125 125 130 125 130 125 130
130 130 130 130 135 140 140 140 140 145 145 150 150 155 155 155 155 160 160 165 160 165 165 165 165 165 165 165 165 165 160 160 160 160 155 155 155 155 150 150 150 145 145 140 140 140 135 135 130 130 130 130 125 125 130 125 125 125 130 130 130 130 130 135 135 135 135 135 140 140 145 145 145 145 150 150 155 160 155 155 160 160 165 165 165 165 165 165 165 165 165 165 160 165 160 160 155 155 155 155
150 150 145 145 145 140 140 135 135 135 135 135 130 130 125 130 125 130 125 125 125 130 125 130 130 130 135 135 135 140 140 145 145 145 150 150 155 155 155 160 160 160 160 160 165* 165* 165 165 165 165 165 165 165 165 160 165 160 160 155 155 155 155 150 150 145 145 140 140 140 135 135 130 135 130 130 130 130 125 130 125 125 130 125 130 130 130 130 130 135 135 135 140 140 140 140 145 150 150 150 155
155 160 155 160 160 165 165 165 165 165 165 165 165 165 160 160 160 160 160 155 155 155 150 150 150 145 145 145 145 140 135 135 130 130 130 130 130 130 125 125 125 125 125 125 130 125 125 125 125 125 125 125 125 125 125 125 130 125 125 125 125 125 125 125 125 125 125 125 125 125 125 130 125 130 125 125 125 125 125 130 130 125 125 125 125 125 125 125 130 125 125 125 125 130 125 125 125 130 125 125
125 125 125 125 125 130 125 130 130 130 130 135 135 135 135 140 140 145 145 150 150 150 155 155 155 160 160 160 160 165 165 165 165 165 165 165 165 160 165 160 160 155 160 155 155 150 150 145 145 145 145 140 140 140 135 135 130 130 130 130 130 125 130 125 125 130 125 125 125 130 130 130 130 135 135 135 140 140 140 145 150 145 150 150 155 155 155 160 160 160 160 160 165 160 165 165 165 165 160 165
160 160 160 160 155 155 155 150 150 145 150 145 145 140 140 135 135 135 130 130 130 130 130 130 125 125 125 125 125 130 125 130 130 130 130 130 135 135 140 140 140 145 145 145 150 155 155 155 155 160 165 160 160 165* 160* 165 165 165 165 165 165 160 165 160 160 160 160 155 155 155 150 150 145 145 145 140 140 140 140 135 130 130 130 130 125 125 125 125 125 130 125 130 125 125 135 130 130 135 130 135
140 135 145 140 145 150 150 150 155 155 155 155 160 160 160 160 160 165 165 165 165 165 160 160 160 160 160 160 155 155 155 155 150 150 145 145 145 140 140 140 135 135 135 130 130 130 130 125 125 125 125 125 125 125 125 125 125 130 125 125 125 125 130 125 125 125 125 125 125 125 125 125 125 125 125 125 125 125 130 125 125 125 125 125 125 125 125 125 125 125 125 125 125 125 125 125 125 125 125 130
125 125 125 125 125 125 125 125 125 125 125 125 125 125 130 130 130 130 125 130 130 135 140 135 140 140 140 145 145 150 150 150 155 155 155 160 160 160 160 165 165 165 165 165 165 165 160 165 160 160 160 160 155 155 155 155 145 150 145 145 140 140 140 140 135 135 130 130 130 130 125 125 125 125 125 125 130 125 125 125 130 130 130 135 135 135 140 140 140 145 145 145 145 150 150 155 155 155 155 160
160 160 165 160 160 165 160 165 165 160 160 160 160 160 155 155 150 150 150 145 145 145 140 140 140 135 135 135 130 130 130 130 125 125 125 125 125 125 125 125 125 125 130 130 130 135 135 135 135 140 140 145 145 150 150 150 155 155 160 160 160 160 160 160* 165* 165 165 160 165 165 160 160 160 160 160 160 155 155 155 155 150 145 145 145 140 140 140 140 135 135 130 130 130 130 125 125 125 125 125 125
125 125 125 130 130 130 130 130 130 135 135 135 145 140 145 145 150 150 150 155 155 155 160 160 160 160 160 160 165 160 165 160 165 160 160 160 160 155 155 155 155 150 150 145 150 145 140 140 140 140 135 135 130 130 130 130 130 125 125 125 125 125 125 125 125 125 125 125 125 125 125 125 125 125 125 125 125 125 125 125 125 125 125 125 125 125 125 125 125 125 120 125 125 125 125 125 125 125 125 125
125 125 125 125 125 125 130 125 125 125 125 125 125 125 125 125 125 125 125 125 125 125 125 125 125 125 125 130 130 130 130 130 130 135 135 135 140 140 145 145 145 150 150 150 155 155 160 160 160 160 165 165 160 165 165 165 165 165 160 160 160 160 155 155 150 155 150 150 150 145 145 140 140 135 135 135 135 130 130 130 125 125 125 125 125 125 125 125 125 125 125 130 130 130 135 135 135 135 135 140
145 145 145 145 150 150 150 155 155 155 155 160 160 160 165 160 165 160 165 160 165 160 160 160 160 155 155 155 150 150 150 145 145 145 140 140 135 135 135 130 130 130 130 125 125 125 125 125 125 125 125 0 0 0 0 0 0 0 0 0 0 0 0 0 0 5 0 0 0 0 0 0 0 0 0 -5 0 0 0 0 0 0 0 0 0 0 0 0 0 0 0 0 0 0 0 0 0 0 0 0
-5 0 0 0 -5 0 0 0 0 0 0 0 0 0 0 0 0 0 0 0 0 0 0 0 0 0 0 0 0 0 0 0 0 0 0 0 0 0 0 0 0 0 0 0 0 0 0 0 0 0 0 0 0 0 0 0 0 0 0 0 0 0 0 0 0 0 0 5 0 0 0 0 0 0 0 0 0 0 0 0 0 0 5 0 0 0 0 0 0 0 0 0 0 0 5 0 0 0 0 0
-5 0 0 0 0 0 0 0 0 0 0 0 0 0 0 0 0 0 0 0 0 0 0 0 0 0 -5 0 0 0 0 0 0 0 0 0 0 0 0 0 0 0 0 0 0 0 0 0 0 0 0 0 0 0 0 0 0 0 0 0 0 5 0 0 0 0 0 0 0 5 0 0 0 0 0 0 0 0 0 0 0 -5 0 0 0 0 0 0 0 0 0 -5 0 0 0 0 0 0 0 0
