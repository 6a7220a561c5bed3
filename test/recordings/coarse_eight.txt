0 0 0 0 0 0 0 0 0 0 0 0 0 0 0 0 0 0 0 0 0 0 0 0 0 0 0 0 0 0 0 0 0 0 0 0 0 0 0 0 0 0 0 0 0 0 0 0 0 0 0 0 0 0 0 0 0 0 0 0 0 0 0 0 0 0 0 0 0 0 0 0 0 0 0 0 0 0 0 0 0 0 0 0 0 0 0 0 0 0 0 0 0 0 0 0 0 0 0 0
0 0 0 0 0 0 0 0 0 0 0 0 0 0 0 0 0 0 0 0 0 0 0 0 0 0 0 0 0 0 0 0 0 0 0 0 0 0 0 0 0 0 0 0 0 0 0 0 0 0 0 0 0 0 0 0 0 0 0 0 0 0 0 0 0 0 0 0 0 0 0 0 0 0 0 0 0 0 0 0 0 0 0 0 0 0 0 0 0 0 0 0 0 0 0 0 0 0 0 0
0 0 0 0 0 0 0 0 0 0 0 0 0 0 0 0 0 0 0 0 0 0 0 0 0 0 0 0 0 0 0 0 0 0 0 0 0 0 0 0 0 0 0 0 0 0 0 0 0 0 664 664 656 648 648 640 632 624 624 616 608 608 600 592 592 584 576 576 568 560 560 552 544 544 536 528 528 520 512 512 504 496 496 488 488 480 472 472 464 456 456 448 448 440 432 432 424 424 416 416
416 408 408 400 400 392 392 392 384 384 384 376 376 376 368 368 368 368 368 360 360 360 360 360 360 360 360 360 352 352 352 352 352 352 352 344 344 344 344 344 336 336 336 328 328 328 320 320 320 312 312 304 304 304 296 296 296 288 288 280 280 280 272 272 272 272 264 264 264 264 264 264 264 256 256 256 256 256 256 256 256 256 256 256 256 256 256 256 256 256 256 256 256 248 248 248 248 240 240 240
232 232 232 224 224 224 224 216 216 216 208 208 208 208 200 200 200 200 200 192 192 192 192 192 192 192 192 184 184 184 184 184 184 184 184 184 184 184 176 176 176 176 176 176 176 176 176 176 176 184 184 184 184 184 184 184 184 192 192 192 192 192 200 200 200 200 200 200 200 208 208 208 208 208 208 208 208 208 208 208 208 208 208 208 200 200 200 200 192 192 192 192 192 184 184 184 184 184 184 184
184 184 184 184 184 184 184 184 184 184 184 184 192 192 192 192 192 192 192 192 184 184 184 184 184 176 176 176 176 168 168 168 168 168 160 160 160 160 160 160 160 160 160 160 160 160 160 168 168 168 168 168 168 168 168 168* 168* 168* 168* 168 168 168 168 168 160 160 160 160 160 152 152 152 152 152 144 144 144 144 144 144 144 144 144 144 152 152 152 152 152 152 152 152 160 160 160 160 160 160 160 160
152 152 152 152 152 144 144 144 144 144 144 136 136 136 136 136 136 136 136 136 136 136 136 136 144 144 144 144 144 144 144 152 152 152 152 152 152 152 144 144 144 144 144 144 136 136 136 136 136 128 128 128 128 128 128 128 128 128 128 128 136 136 136 136 136 136 144 144 144 144 144 144 144 144 144 144 144 136 136 136 136 136 136 136 128 128 128 128 128 128 128 128 128 128 128 128 128 128 128 128
136 136 136 136 136 136 136 144 144 136 144 136 136 136 136 136 136 128 128 128 128 128 120 120 120 120 120 120 120 120 112 112 112 112 112 112 112 112 112 112 112 112 112 112 112 112 112 112 112 112 112 112 112 112 120 120 120 120 120 120 120 120 128 128 128 128 128 136 136 136 136 144 144 144 152 152 152 152 160 160 160 160 160 160 160 160 160 160 160 160 160 160 152 152 152 152 152 152 152 144
144 144 144 144 144 144 144 144 144 144 144 152 152 152 152 152 152 152 152 160 160 160 160 160 160 152 152 152 152 152 152 144 144 144 144 144 136 136 136 136 136 136 136 136 136 136 136 136 136 136 144 144 144 144 144 144 152 152 152* 152* 152* 152 152 152 144 144 144 144 144 144 136 136 136 136 128 136 128 128 128 128 128 128 128 128 128 128 136 136 136 136 136 136 144 144 144 144 144 144 144 144
144 144 144 144 136 136 136 136 136 136 128 128 128 128 128 128 128 128 128 128 128 128 128 128 128 128 128 136 136 136 136 136 136 136 136 144 136 136 136 136 136 136 136 136 128 128 128 128 128 128 128 120 128 120 120 120 120 120 120 128 128 128 128 128 128 128 136 136 136 136 136 136 136 136 136 136 136 136 136 136 128 128 128 128 128 128 120 120 120 120 120 120 120 120 120 120 120 120 120 128
128 128 128 128 128 128 136 136 136 136 136 136 136 136 136 136 128 128 128 128 128 120 120 120 120 120 120 112 112 112 112 112 112 112 112 112 112 112 112 112 112 112 112 112 112 112 112 112 112 112 112 112 112 112 112 112 112 112 120 120 120 120 120 120 120 128 128 128 128 136 136 136 144 144 144 144 152 152 152 152 152 160 160 160 160 160 160 160 160 160 160 160 152 152 152 152 152 152 144 144
144 144 144 144 144 144 144 144 144 144 144 144 144 152 152 152 152 152 152 152 152 160 160 152 152 152 152 152 152 152 152 144 144 144 144 144 136 136 136 136 136 136 136 136 136 136 136 136 136 136 136 136 144 144 144 144 144 144 144 152* 152* 152* 144* 152 144 144 144 144 144 144 136 136 136 136 136 136 128 128 128 128 128 128 128 128 128 128 128 128 136 136 136 136 136 136 136 144 144 144 144 144
144 144 144 144 144 136 136 136 136 136 128 128 128 128 128 128 128 128 128 128 128 128 128 128 128 128 128 128 128 136 136 136 136 136 136 136 136 136 136 136 136 136 136 136 136 128 128 128 128 128 128 128 128 120 120 120 120 120 120 120 120 128 128 128 128 128 128 128 128 136 136 136 136 136 136 136 136 136 136 136 136 128 128 128 128 128 128 128 120 120 120 120 120 120 120 120 120 120 120 120
120 128 128 128 128 128 128 128 136 136 136 136 136 136 136 136 136 128 128 128 128 128 128 120 120 120 120 120 112 112 112 112 112 112 112 112 112 112 112 112 112 112 112 112 112 112 112 112 112 112 112 112 112 112 112 112 112 112 112 112 120 120 120 120 120 120 120 128 128 128 128 136 136 136 136 144 144 144 152 152 152 152 152 160 160 160 160 160 160 160 160 160 160 160 152 152 152 152 152 152
152 144 144 144 144 144 144 144 144 144 144 144 144 144 144 152 152 152 152 152 152 152 152 160 152 160 160 160 152 152 152 152 152 152 144 144 144 144 144 136 136 136 136 136 136 136 136 136 136 136 136 136 136 136 136 144 144 144 144 144 144 144 152* 152* 152* 152* 144 144 144 144 144 144 144 144 136 136 136 136 136 128 128 128 128 128 128 128 128 128 128 128 128 136 136 136 136 136 136 136 144 144
144 144 144 144 144 144 144 144 136 136 136 136 136 128 128 128 128 128 128 128 128 120 128 128 128 128 128 128 128 128 128 128 128 136 136 136 136 136 136 136 136 136 136 136 136 136 136 136 136 128 128 128 128 128 128 120 120 120 120 120 120 120 120 120 120 120 128 128 128 128 128 128 128 136 136 136 136 136 136 136 136 136 136 136 136 136 128 128 128 128 128 120 120 120 120 120 120 120 120 120
120 120 120 120 120 128 128 128 128 128 128 128 136 136 136 136 136 136 136 136 136 128 128 128 128 128 128 120 120 120 120 120 112 112 112 112 112 112 112 112 112 112 112 112 112 112 112 112 112 112 112 112 112 112 112 112 112 112 112 112 112 112 112 112 120 120 120 120 120 120 120 128 128 128 128 128 136 136 136 144 144 144 144 144 152 152 152 160 160 160 160 160 160 160 160 160 160 160 160 152
152 152 152 152 152 144 144 144 144 144 144 144 144 144 144 144 144 144 144 144 144 152 152 152 152 152 152 152 152 160 160 160 160 152 152 152 152 152 152 144 144 144 144 144 136 136 136 136 136 136 136 136 136 136 136 136 136 136 136 136 144 144 144 144 144 144 144 152* 152* 152* 152* 152 152 144 144 144 144 144 144 136 136 136 136 136 136 128 128 128 128 128 128 128 128 128 128 128 136 136 136 136
136 136 136 144 144 144 144 144 144 144 144 144 144 136 136 136 136 136 136 128 128 128 128 128 128 128 128 128 128 120 128 128 128 128 128 128 128 128 128 136 136 136 136 136 136 136 136 136 136 136 136 136 136 136 136 128 128 128 128 128 128 128 120 120 120 120 120 120 120 120 120 128 128 128 128 128 128 128 136 136 136 136 136 136 136 136 136 136 136 136 136 128 128 128 128 128 128 120 120 120
120 120 120 120 120 120 120 120 120 120 120 128 128 128 128 128 128 128 136 136 136 136 136 136 136 136 136 128 128 128 128 128 128 120 120 120 120 120 112 112 112 112 112 112 112 112 112 112 112 112 112 112 112 112 112 112 112 112 112 112 112 112 112 112 112 112 112 112 112 112 112 120 120 120 120 120 120 120 128 128 128 128 136 136 136 136 144 144 144 144 152 152 152 152 160 160 160 160 160 160
160 160 160 160 160 160 160 152 152 152 152 152 144 144 144 144 144 144 144 144 144 144 144 144 144 144 144 152 152 152 152 152 152 152 152 152 160 160 160 160 152 152 152 152 152 152 144 144 144 144 144 136 136 136 136 136 136 136 136 136 136 136 136 136 136 136 136 144 144 144 144 144 144 144 144* 152* 152* 152* 152 144 144 144 144 144 144 136 136 136 136 136 136 128 128 128 128 128 128 128 128 128
128 128 128 128 136 136 136 136 136 136 136 144 144 144 144 144 144 144 144 144 144 136 136 136 136 136 136 128 128 128 128 128 128 128 128 128 128 120 128 128 128 128 128 128 128 136 136 136 136 136 136 136 136 136 136 144 136 136 136 136 136 136 136 128 128 128 128 128 128 120 120 120 120 120 120 120 120 120 120 120 128 128 128 128 128 128 128 136 136 136 136 136 136 136 136 136 136 136 136 136
128 128 128 128 128 120 120 120 120 120 120 120 120 120 120 120 120 120 120 128 128 128 128 128 128 128 136 136 136 136 136 136 136 136 136 136 136 128 128 128 128 120 120 120 120 120 120 112 112 112 112 112 112 112 112 112 112 112 112 112 112 112 112 112 112 112 112 112 112 112 112 112 112 112 112 112 112 112 112 112 112 120 120 120 120 120 120 128 128 128 128 136 136 136 136 144 144 144 152 152
152 152 160 160 160 160 160 160 160 160 160 160 160 160 160 152 152 152 152 152 152 144 144 144 144 144 144 144 144 144 144 144 144 144 144 144 144 152 152 152 152 152 152 152 152 160 152 160 152 152 152 152 152 152 152 144 144 144 144 144 136 136 136 136 136 136 136 136 136 136 136 136 136 136 136 136 136 144 144 144 144 144 144 144 152* 152* 152* 144 152 144 144 144 144 144 144 136 136 136 136 136
136 128 128 128 128 128 128 128 128 128 128 128 128 136 136 136 136 136 136 136 144 144 144 144 144 144 144 144 144 144 144 136 136 136 136 136 128 128 128 128 128 128 128 128 120 128 128 128 128 128 128 128 128 128 128 128 136 136 136 136 136 136 136 136 136 136 136 136 136 136 136 136 136 128 128 128 128 128 128 120 120 120 120 120 120 120 120 120 120 128 128 128 128 128 128 128 128 136 136 136
136 136 136 136 136 136 136 136 136 136 128 128 128 128 128 128 120 120 120 120 120 120 120 120 120 120 120 120 120 120 128 128 128 128 128 128 128 136 136 136 136 136 136 136 136 136 136 128 128 128 128 128 120 120 120 120 120 112 112 112 112 112 112 112 112 112 112 112 112 112 112 112 112 112 112 112 112 112 112 112 112 112 112 112 112 112 112 112 112 112 112 120 120 120 120 120 120 128 128 128
128 128 136 136 136 136 144 144 144 152 152 152 152 160 160 160 160 160 160 160 160 160 160 160 160 160 152 152 152 152 152 152 152 144 144 144 144 144 144 144 144 144 144 144 144 144 144 152 152 152 152 152 152 152 152 160 160 160 160 160 152 152 152 152 152 152 152 144 144 144 144 136 136 136 136 136 136 136 136 136 136 136 136 136 136 136 136 136 144 144 144 144 144 144 144 152* 152* 152* 152* 152
144 144 144 144 144 144 144 136 136 136 136 136 136 128 128 128 128 128 128 128 128 128 128 128 128 128 136 136 136 136 136 136 144 144 144 144 144 144 144 144 144 144 144 136 136 136 136 136 128 128 128 128 128 128 128 120 128 120 120 120 128 128 128 128 128 128 128 128 136 136 136 136 136 136 136 144 136 144 136 136 136 136 136 136 136 128 128 128 128 128 128 120 120 120 120 120 120 120 120 120
120 120 120 128 128 128 128 128 136 136 136 136 136 136 136 136 136 136 136 136 136 136 128 128 128 128 128 128 120 120 120 120 120 120 120 120 120 120 120 120 120 120 120 128 128 128 128 128 136 136 136 136 136 136 136 136 136 136 136 128 128 128 128 128 120 120 120 120 120 120 120 112 112 112 112 112 112 112 112 112 112 112 112 112 112 112 112 112 112 112 112 112 112 112 112 112 112 112 112 112
112 112 112 112 120 120 120 120 120 120 128 128 128 128 128 136 136 136 136 144 144 144 152 152 152 152 152 160 160 160 160 160 160 160 160 160 160 160 160 160 152 152 152 152 152 144 144 144 144 144 144 144 144 144 144 144 144 144 144 144 144 152 152 152 152 152 152 152 160 160 160 160 160 152 152 152 152 152 152 152 144 144 144 144 144 136 136 136 136 136 136 136 136 136 136 136 136 136 136 136
136 0 0 0 0 0 0 0 0 0 0 0 0 0 0 0 0 0 0 0 0 0 0 0 0 0 0 0 0 0 0 0 0 0 0 0 0 0 0 0 0 0 0 0 0 0 0 0 0 0 0 0 0 0 0 0 0 0 0 0 0 0 0 0 0 0 0 0 0 0 0 0 0 0 0 0 0 0 0 0 0 0 0 0 0 0 0 0 0 0 0 0 0 0 0 0 0 0 0 0
0 0 0 0 0 0 0 0 0 0 0 0 0 0 0 0 0 0 0 0 0 0 0 0 0 0 0 0 0 0 0 0 0 0 0 0 0 0 0 0 0 0 0 0 0 0 0 0 0 0 0 0 0 0 0 0 0 0 0 0 0 0 0 0 0 0 0 0 0 0 0 0 0 0 0 0 0 0 0 0 0 0 0 0 0 0 0 0 0 0 0 0 0 0 0 0 0 0 0 0
0 0 0 0 0 0 0 0 0 0 0 0 0 0 0 0 0 0 0 0 0 0 0 0 0 0 0 0 0 0 0 0 0 0 0 0 0 0 0 0 0 0 0 0 0 0 0 0 0 0
