0.0 0.2 -0.2 0.2 0.5 0.2 0.8 -0.4 0.0 -0.4 -0.4 -0.1 0.1 0.2 0.3 1.1 0.4 -0.8 0.1 -0.3 -0.3 0.7 -0.1 -1.0 0.2 -0.1 -0.6 -0.5 -0.3 -0.0 -0.2 0.0 0.9 -0.4 -0.4 -0.1 0.5 -0.4 0.7 -0.7 -0.5 -0.0 -0.4 -0.3 0.2 0.4 0.1 -0.1 0.7 0.2 -0.1 0.6 -0.5 0.1 0.3 -0.0 -0.3 0.2 -0.3 -0.3 -0.5 0.7 -0.3 0.6 0.2 -0.1 0.3 0.1 0.1 -0.7 0.0 0.4 0.2 0.5 0.7 0.2 1.0 -0.8 -0.1 -1.3 0.4 0.0 0.8 -0.2 -1.0 0.6 -0.7 -0.6 -0.1 0.3 -0.3 0.1 -0.9 0.9 -0.0 0.1 0.3 0.1 0.1 -0.5
-0.1 0.2 0.5 -0.1 0.0 0.2 0.3 0.1 -0.1 -0.3 0.6 0.1 0.0 1.7 0.4 0.4 0.1 -0.5 0.6 -0.0 0.0 0.5 0.5 0.1 0.0 1.0 0.3 -0.5 0.4 0.1 0.0 0.3 0.1 1.0 0.1 0.1 0.6 -0.3 0.5 -0.0 0.6 -0.4 0.2 -0.8 -0.2 0.0 0.2 1.0 0.9 -0.7 -0.4 0.6 0.2 -0.7 0.2 -0.6 -0.4 -0.6 -0.1 1.1 0.2 -0.1 1.3 -0.2 -0.1 -0.1 0.2 -0.2 0.7 -0.1 0.3 0.1 -0.4 -0.5 -0.0 -1.1 0.0 0.0 0.1 -0.0 0.2 -0.2 0.3 -0.8 0.5 -0.4 0.2 -0.2 -0.2 -0.4 0.7 -0.5 -0.6 0.1 0.1 0.0 -0.5 -0.3 0.5 -0.5
0.3 0.4 0.1 -0.6 1.0 0.1 0.1 -0.2 -0.5 -0.1 0.1 -0.4 0.1 0.6 0.2 -0.0 0.5 0.5 0.5 -0.4 -0.9 0.4 0.0 -0.2 0.2 -0.2 -0.3 0.9 -0.8 0.4 0.5 0.9 0.1 0.3 -0.5 0.0 -1.0 -0.3 -0.0 -0.1 -0.2 0.6 -0.8 0.1 -0.2 0.0 0.0 1.0 -0.5 0.7 0.7 -0.1 -0.3 -0.6 -0.4 1.0 -1.1 0.2 -0.3 0.9 0.2 -0.7 -0.3 0.1 0.1 -0.5 -0.1 -0.2 0.2 0.1 0.1 -0.3 0.4 -0.3 -0.4 -0.2 -0.2 -0.2 -1.0 0.7 0.3 0.7 -0.2 0.4 0.1 0.0 0.9 -0.3 0.3 -0.9 0.3 -0.1 -0.5 -0.3 -1.1 -0.5 0.1 -1.3 0.5 0.5
-0.4 -0.7 -0.7 -0.6 -0.4 1.1 -0.6 0.4 0.6 -0.5 -0.1 0.3 -0.3 0.6 1.1 -0.0 -0.4 0.3 0.2 -0.4 -0.1 0.0 0.3 0.6 -0.2 -0.6 -0.8 0.9 -0.2 -0.2 1.2 0.6 1.1 -0.1 -0.3 -0.3 0.3 0.2 0.2 1.1 0.7 -0.5 0.2 0.3 -0.4 1.2 0.5 0.8 -0.3 -0.6 0.4 -0.1 -0.3 -0.0 0.1 0.1 -0.1 0.2 1.5 0.6 -0.3 1.0 -0.2 -0.8 -0.7 -1.0 0.6 -0.6 -0.7 -0.3 -0.1 -0.6 -0.3 -0.0 0.3 -0.5 0.3 0.1 0.3 -0.3 -0.6 0.5 0.3 -0.3 -0.4 0.3 1.0 0.2 1.3 0.2 0.2 0.2 0.5 -0.8 0.1 0.6 -0.8 0.1 0.4 0.9
0.8 -0.0 1.0 -0.6 -0.7 0.7 0.3 -0.6 0.5 0.4 0.4 -0.2 -0.6 -0.9 -0.1 -0.1 -0.3 -0.3 0.5 -0.6 -0.4 1.0 -0.3 -0.3 0.5 -0.9 0.8 -0.6 -0.4 -0.6 -0.5 -0.4 0.5 -0.0 0.7 0.4 -0.6 0.0 -0.3 -0.2 0.1 0.2 0.2 -1.1 -0.1 -0.2 0.9 -0.1 -0.0 -0.0 0.4 -0.6 -0.1 -0.1 -0.0 -0.1 -0.3 0.0 -0.7 0.8 -0.0 -0.9 -0.1 0.5 -0.1 -0.1 -1.2 0.7 0.0 -1.0 -0.2 0.7 0.2 -0.8 -0.3 0.1 1.0 0.1 0.4 -0.2 0.0 -0.5 -0.7 -0.7 -0.3 0.6 -0.0 0.6 0.4 0.1 -0.3 1.1 0.6 0.6 1.3 0.8 0.1 0.2 0.3 1.1
-0.5 -0.9 -0.2 0.0 -0.3 0.5 0.3 -0.0 0.0 1.0 1.0 0.9 -0.2 0.6 -0.6 -0.9 0.9 0.4 0.3 0.7 0.8 0.1 0.1 0.3 0.4 0.1 -0.7 1.3 -0.4 -0.3 0.3 -0.0 0.3 1.2 0.7 -0.2 0.2 -0.0 0.6 -0.4 -0.5 -0.8 0.3 0.2 0.4 0.4 -0.6 -0.2 -0.5 0.6 0.4 -0.7 0.3 0.1 0.1 0.4 -0.3 -0.1 -0.3 -0.3 -0.5 0.6 0.3 -0.1 -0.8 1.2 0.0 0.1 0.3 0.9 -0.1 -1.2 -0.1 0.0 -0.3 0.7 -0.2 0.2 -0.4 0.4 -0.3 0.4 0.1 0.1 0.2 -0.8 -0.2 0.1 -0.2 0.6 0.5 -0.4 0.6 -0.1 0.3 0.6 -0.5 -0.4 -0.0 -0.1
555.4 552.2 547.7 543.3 538.9 534.5 529.0 524.7 519.2 513.8 508.1 503.4 495.6 490.3 484.6 477.5 470.6 464.5 456.5 449.7 442.9 435.3 428.1 421.3 414.8 407.0 401.0 394.2 387.8 381.3 377.2 371.3 366.1 361.1 357.8 352.7 349.0 346.0 343.5 341.3 338.0 337.3 335.8 334.9 333.2 333.2 332.8 330.9 330.5 330.7 330.3 329.1 329.1 327.0 327.3 326.0 324.9 323.2 321.5 318.9 317.5 313.2 311.5 308.0 305.9 300.8 297.6 293.5 289.7 285.0 280.0 276.0 272.2 267.5 262.3 257.7 253.4 249.9 246.0 242.3 238.8 236.1 233.8 231.2 228.3 227.0 225.0 224.7 223.7 223.2 223.6 223.1 223.4 224.2 223.7 225.0 226.0 227.7 228.5 229.0
230.4 231.8 232.7 233.5 233.7 234.9 234.4 234.9 234.5 234.0 234.1 232.0 230.5 227.8 226.5 224.8 222.0 219.9 216.4 213.9 210.4 207.5 203.5 200.7 196.7 193.3 191.1 186.8 184.1 182.8 179.6 177.5 175.6 173.8 173.6 171.6 171.6 170.4 169.7 169.8 169.9 171.3 169.9 170.8 170.2 171.8 172.1 173.0 173.5 173.9 174.8 175.4 176.5 176.5 176.9 176.6 177.9 177.5 177.0 177.9 177.5 176.5 175.9 174.5 173.0 173.2 171.3 171.1 169.2 168.0 166.1 165.0 163.6 161.6 160.3 158.8 156.8 154.5 154.3 152.3 150.9 149.5 148.6 149.3 148.9 148.2 148.3 146.3 147.9 147.3 148.1 150.2 151.7 152.3 153.6 155.5 158.2 160.8 163.4 164.7
166.1 168.1 170.5 172.6 172.9 175.5 176.2 177.9 177.4 179.1 179.5 179.4 179.0 177.6 176.6 174.7 173.8 171.7 170.4 168.4 165.7 164.2 160.2 158.1 156.7 153.3 151.3 147.4 147.2 144.1 142.2 141.4 139.6 137.6 138.3 136.6 136.6 136.5 137.0 137.6 138.6 139.7 142.7 143.3 145.3 146.8 150.1 151.8 153.9 155.9 159.0 160.0 162.7 164.9 167.2 168.8 169.5 171.8 172.2* 172.9* 173.6 173.5 173.2 172.8 172.5 171.1 169.8 167.8 166.8 164.3 161.6 160.2 156.5 154.3 152.6 149.4 147.0 144.6 142.5 140.6 138.7 136.4 135.0 133.1 132.9 132.7 132.2 132.7 132.3 133.2 134.3 134.5 137.2 137.4 139.8 141.1 144.1 146.0 149.3 150.3
153.9 156.2 158.6 161.0 163.0 164.0 166.4 167.1 168.3 169.4 169.9 170.1 170.9 170.1 168.5 168.2 167.1 167.1 164.4 162.1 160.5 156.9 156.5 153.1 150.3 148.7 145.5 142.9 141.6 140.0 136.8 135.2 133.6 132.6 131.1 130.7 129.7 129.9 130.6 129.9 131.7 133.2 133.4 135.1 137.1 139.0 140.6 143.8 146.0 148.6 150.9 152.7 155.2 157.3 161.0 161.5 163.9 165.8 166.3 167.6 168.4 169.5 168.3 168.9 168.6 167.9 166.3 165.8 164.1 161.6 159.6 159.0 155.5 152.6 151.2 148.0 146.0 143.9 140.8 138.4 137.9 134.5 132.9 132.0 131.0 129.9 128.9 129.4 128.4 128.9 130.2 131.2 132.1 133.7 135.1 137.2 138.5 140.6 143.6 146.2
147.9 150.2 152.8 155.8 157.4 159.4 161.4 163.1 164.9 165.7 167.0 167.5 167.6 168.1 168.0 166.5 166.7 165.6 164.0 162.0 160.4 159.1 156.1 154.8 151.7 149.6 145.6 144.9 142.3 139.1 138.3 135.5 133.4 133.0 131.7 130.4 129.5 129.2 127.5 128.3 129.3 129.2 129.5 129.9 130.6 131.2 132.5 132.2 135.2 135.9 135.6 138.3 139.6 140.6 142.1 143.3 144.2 144.0 144.6 146.0 147.4 146.5 147.4 147.5 147.8 146.9 147.7 146.8 146.8 145.7 144.8 144.4 143.6 142.1 140.3 139.7 138.8 137.4 136.6 135.2 133.3 133.5 131.8 131.0 129.9 128.6 127.7 128.6 128.6 128.8 127.7 128.5 129.0 130.6 131.1 132.5 133.8 136.3 138.9 139.9
142.5 145.7 146.9 148.6 151.4 154.4 156.1 157.5 159.4 161.8 161.8 164.3 164.2 165.2 164.7 164.7 166.0 164.2 162.9 162.5 160.5 158.8 157.1 155.3 154.2 150.5 149.3 145.9 144.7 141.9 140.3 137.7 136.3 134.4 132.6 131.3 129.6 128.7 127.8 128.1 127.9 127.8 127.8 129.1 130.4 131.9 132.7 135.2 136.2 138.7 140.6 143.6 145.4 147.9 151.2 153.5 154.5 157.9 159.8 161.7 162.6 164.8 165.5* 165.4* 165.5 166.3 167.0 168.0 165.1 165.1 163.7 162.3 160.9 159.2 156.6 155.3 152.5 150.3 147.9 144.4 143.3 139.8 138.1 135.8 133.6 132.3 130.1 129.9 128.6 127.6 127.7 127.6 127.6 127.2 129.2 130.1 132.3 134.0 135.2 136.8
138.9 140.7 143.1 145.2 147.7 150.0 153.4 155.9 155.7 159.1 159.9 161.8 163.7 164.8 167.3 166.3 166.1 165.7 166.3 165.1 164.3 162.7 162.5 160.5 159.0 156.1 154.2 151.7 149.0 147.4 143.8 142.0 139.4 137.8 135.0 133.7 131.7 130.4 129.2 129.4 127.3 128.0 127.0 128.9 128.0 129.2 129.0 131.7 132.5 133.9 136.2 139.1 140.2 142.9 145.8 148.1 149.5 151.5 155.1 157.0 159.1 161.0 162.1 163.8 164.3 165.3 166.0 165.9 166.1 166.7 165.2 164.8 163.3 161.2 160.5 157.4 156.5 154.1 151.4 149.9 146.9 145.7 141.4 140.7 138.3 136.0 133.2 131.5 129.5 129.4 128.2 128.0 127.3 127.3 126.3 127.6 128.5 129.8 129.2 132.6
132.8 135.7 137.8 141.0 142.5 144.6 146.5 148.9 151.0 153.8 155.6 158.7 159.4 161.9 162.8 163.7 165.0 164.6 166.1 165.9 165.4 165.2 164.5 163.6 161.8 159.9 158.7 155.5 155.1 151.9 149.9 148.1 144.6 142.4 140.4 137.6 136.5 133.1 132.0 130.8 129.5 128.0 128.3 127.7 126.8 127.2 126.4 127.8 127.9 128.8 129.4 130.1 130.8 131.1 132.1 133.4 135.6 136.5 137.3 138.4 140.2 140.9 142.8 142.7 143.2 143.4 144.7 145.8 145.2 146.4 146.5 145.4 146.0 144.7 145.0 144.0 143.8 142.1 141.6 140.9 139.3 138.2 136.8 136.5 134.9 134.0 132.9 131.7 130.6 129.2 128.7 128.3 126.8 126.5 127.1 127.4 126.8 126.9 128.1 128.7
129.9 130.9 132.1 134.1 136.3 138.1 138.9 142.7 143.9 145.8 148.0 150.9 151.7 154.2 156.7 158.6 160.5 161.0 161.6 162.3 163.6 163.4 163.4 162.6 161.9 161.1 160.4 159.1 158.1 156.0 153.8 152.3 148.8 146.9 145.4 143.3 140.6 137.7 135.7 134.5 132.9 130.0 129.4 128.4 128.0 127.4 126.2 125.8 126.4 126.6 127.3 128.9 129.9 130.1 133.0 135.2 136.3 139.9 141.6 143.8 145.8 149.0 151.3 152.6 153.9 157.7 158.9 159.5 162.5 161.8* 163.7* 163.9 164.2 165.0 165.9 163.8 164.1 162.0 160.6 159.6 156.8 156.6 153.3 150.8 149.2 146.7 144.1 142.3 140.6 137.5 135.2 134.1 132.3 129.9 128.8 127.4 126.2 126.8 126.4 126.9
127.3 125.6 127.2 128.9 131.2 131.9 134.1 135.2 138.4 140.7 142.9 145.1 146.8 150.2 151.2 153.3 155.4 157.8 160.1 161.0 162.5 163.2 164.4 164.6 164.1 166.0 164.7 164.1 163.0 161.2 160.1 158.8 157.3 154.9 152.2 150.2 147.4 145.4 143.2 140.6 138.8 137.5 134.2 131.8 130.5 130.0 127.6 127.7 127.0 125.9 125.1 126.2 125.9 127.1 129.0 129.4 129.8 132.3 133.7 137.1 138.5 140.3 143.0 145.1 147.1 149.3 152.1 153.9 156.1 158.4 160.3 160.8 162.5 162.7 162.9 164.9 165.2 164.0 163.2 162.2 161.9 161.2 159.5 156.9 155.8 152.9 151.3 149.4 147.1 143.6 141.8 139.8 137.9 135.3 133.8 132.4 129.3 128.9 128.8 126.8
126.0 126.3 126.1 126.0 125.2 127.1 128.3 129.7 131.7 131.9 134.0 136.6 139.2 140.7 142.9 145.9 148.1 150.7 152.4 154.8 155.7 158.5 160.1 161.1 161.7 164.0 164.2 164.0 164.6 164.8 163.1 163.2 161.8 160.0 158.4 157.5 155.4 153.2 150.2 148.2 146.0 143.0 140.6 138.7 137.1 135.1 132.8 131.5 130.4 127.7 127.6 126.0 126.5 124.5 125.6 124.6 125.8 126.2 126.6 127.8 127.6 129.0 130.4 130.9 132.5 133.3 134.6 135.2 136.2 137.7 139.6 140.2 140.8 141.5 143.2 143.7 143.8 144.5 144.5 145.2 144.1 144.5 144.4 143.9 142.8 142.1 142.0 141.6 139.4 138.6 138.3 136.4 135.7 134.7 132.9 132.9 130.8 129.6 129.3 128.5
126.8 126.5 125.7 125.6 124.7 125.3 125.9 125.3 126.0 126.9 127.4 129.3 130.5 132.1 135.0 136.0 138.1 139.1 142.9 144.8 147.6 148.8 151.2 153.1 155.8 157.0 157.1 160.3 160.8 160.7 160.9 161.3 160.7 161.1 161.2 159.8 158.4 157.8 156.3 154.5 152.8 151.2 148.7 146.8 144.5 141.7 140.0 137.5 135.3 133.7 132.0 130.5 128.8 126.7 126.5 125.9 125.6 125.2 125.0 125.4 126.6 127.3 128.0 129.5 131.0 132.5 134.6 136.5 139.2 140.7 143.2 146.0 148.2 149.8 152.0 154.2 156.5 158.4 159.4 161.6 162.2* 161.8* 162.9 163.7 163.8 162.7 162.2 161.4 160.4 158.4 157.5 156.2 153.8 152.0 149.1 147.6 144.7 142.8 140.5 137.4
135.3 134.3 132.2 130.4 128.3 127.8 126.7 125.1 124.5 125.2 124.9 124.7 125.5 126.1 127.8 129.0 131.0 132.4 134.3 136.9 138.4 140.1 142.9 144.8 147.9 150.6 151.6 153.8 155.2 158.4 160.0 160.7 162.2 162.9 162.5 162.9 162.9 163.1 161.4 160.7 160.3 158.5 156.5 155.1 154.0 152.4 149.4 147.8 144.2 142.6 140.4 137.8 135.8 135.1 131.2 129.4 128.7 127.8 125.5 125.0 124.7 124.6 123.8 125.1 125.5 126.0 126.4 129.2 130.0 131.1 133.9 136.2 137.3 140.3 142.1 144.6 147.1 148.6 151.5 154.0 155.1 157.2 158.4 159.8 161.5 161.4 162.2 163.8 162.6 162.4 161.9 161.0 160.0 159.5 156.7 154.6 153.9 151.5 149.4 147.3
144.9 142.3 140.4 138.1 135.5 134.0 132.8 130.5 129.6 127.3 126.5 125.3 124.3 123.9 123.5 124.8 124.8 125.8 126.1 127.2 128.9 131.6 133.7 136.0 137.1 139.2 140.7 142.8 145.8 148.2 150.3 151.9 154.3 156.4 158.0 160.1 159.7 161.4 161.6 161.9 162.5 161.4 162.5 161.2 160.7 159.0 158.3 155.5 153.7 153.2 150.4 148.5 145.6 143.1 140.9 139.3 136.8 134.4 131.4 130.9 129.4 128.4 126.3 124.5 124.3 124.8 124.3 124.5 124.4 124.4 124.9 125.6 126.6 126.5 128.8 129.7 129.6 130.5 133.0 133.8 134.3 135.1 137.5 138.1 138.9 140.5 140.1 141.0 141.4 142.4 141.7 142.9 142.6 142.8 142.4 141.3 142.4 142.1 141.4 139.7
139.3 138.6 137.1 135.6 135.3 134.0 132.6 132.2 130.1 129.6 128.5 128.2 126.8 125.4 124.5 124.9 123.7 124.7 124.3 123.9 123.9 124.5 126.0 126.5 126.9 128.7 130.8 132.0 135.1 135.7 138.7 140.3 143.4 145.1 146.9 149.1 150.7 151.9 154.2 155.6 157.0 157.7 158.2 159.5 159.6 160.3 160.1 158.6 158.7 157.5 156.5 154.8 153.2 152.5 150.1 147.3 145.3 143.7 141.3 139.2 136.9 135.6 133.7 131.8 129.7 128.1 126.2 126.7 125.1 124.0 124.7 123.0 123.5 123.9 124.5 125.7 126.6 128.1 129.5 131.7 133.2 135.1 138.2 139.1 142.5 145.0 146.6 148.4 150.9 152.7 154.3 157.0 158.2 157.9 159.3* 160.5* 162.4 161.1 161.2 161.6
160.7 159.1 159.6 157.9 155.6 154.3 152.2 150.3 148.3 145.8 144.9 141.4 138.9 137.6 134.5 133.1 131.6 128.8 127.2 127.1 125.4 123.4 123.3 123.7 123.9 123.3 123.6 125.4 125.6 126.5 129.8 130.8 132.2 134.5 135.9 138.3 140.4 143.1 145.1 147.1 148.7 151.2 153.6 155.1 156.7 158.9 160.0 159.5 161.1 160.7 161.3 161.8 160.9 161.1 159.3 158.6 156.4 154.9 153.2 150.8 149.1 146.6 145.0 142.5 140.6 138.9 136.4 134.2 131.9 129.9 127.8 127.4 125.9 125.1 123.0 123.3 122.2 123.1 123.3 124.1 125.3 125.6 127.6 129.1 130.3 132.2 134.1 136.5 138.1 140.9 143.1 145.1 147.3 149.6 151.1 153.7 154.9 156.9 157.6 159.9
160.4 160.1 160.5 160.7 160.8 160.2 158.9 158.6 156.3 155.9 154.2 152.5 151.2 149.0 146.9 144.3 142.1 139.2 138.1 135.3 133.2 131.5 129.1 128.1 126.4 124.7 124.7 123.2 122.9 123.1 123.0 122.9 123.2 124.9 125.6 127.1 128.5 130.1 133.7 133.3 136.9 138.5 140.4 143.5 145.2 147.0 149.2 151.1 153.2 155.1 156.4 157.3 158.3 159.5 160.8 160.0 160.5 159.2 160.1 158.9 158.9 156.2 155.7 154.3 152.2 149.1 148.9 146.3 144.1 141.1 139.3 137.4 135.0 133.8 130.9 128.8 127.5 125.2 124.9 125.1 123.2 122.8 122.3 123.0 123.2 123.9 122.6 124.7 124.2 125.8 126.5 127.4 128.0 130.4 130.0 130.8 133.6 134.2 134.9 136.4
136.6 138.4 139.1 138.8 140.0 140.3 140.9 140.8 141.8 140.9 141.6 141.5 140.3 139.6 139.7 139.2 138.1 137.0 135.3 135.1 134.1 133.1 132.8 130.6 129.5 127.8 127.8 126.1 126.8 124.3 124.0 122.8 123.5 122.9 121.7 122.2 123.6 123.1 123.6 124.2 125.2 125.8 127.8 130.2 131.6 133.7 135.6 137.0 138.9 141.5 143.3 145.1 147.1 149.9 150.4 152.0 154.1 155.7 156.5 157.6 157.5 158.0 158.3 158.4 158.0 156.8 156.2 154.5 152.8 151.5 149.8 147.2 146.1 144.4 142.3 139.9 137.9 136.1 134.1 132.4 129.4 127.9 128.1 126.2 124.4 124.0 123.3 122.5 122.7 122.3 122.5 122.6 124.1 126.3 126.9 127.4 129.4 131.8 134.0 135.7
137.0 139.1 141.6 143.6 145.8 148.3 150.3 152.4 153.3 155.0 157.1 157.5* 158.8* 159.2 159.0 159.8 158.7 158.6 157.8 157.2 157.2 153.9 154.1 152.3 149.2 148.3 145.8 143.3 142.3 139.4 136.0 134.6 133.1 131.2 128.8 127.2 125.7 124.3 123.4 122.7 122.1 121.5 122.0 121.6 122.8 123.5 125.0 126.1 126.7 129.1 130.3 132.3 134.5 137.1 138.6 141.6 143.6 145.3 147.8 148.8 150.8 153.5 154.2 155.2 157.8 158.4 158.4 159.4 159.7 159.0 158.5 157.6 157.7 156.2 154.9 153.4 152.0 150.0 147.3 146.6 144.3 141.8 139.3 137.0 135.6 133.0 130.6 129.3 127.4 125.9 124.2 123.4 123.1 122.5 122.4 122.0 122.0 123.0 122.5 123.6
125.2 127.1 127.7 129.2 131.7 133.6 135.5 138.5 139.9 143.1 145.0 146.0 149.1 150.8 152.8 152.9 155.9 156.8 157.6 158.9 158.0 159.7 159.3 159.0 158.2 156.7 156.3 156.8 153.4 151.7 151.3 148.8 146.4 144.4 142.5 140.4 138.3 135.7 133.3 131.5 129.2 128.3 126.6 125.1 123.6 122.8 122.1 121.8 121.2 121.5 121.4 121.8 124.3 124.1 125.1 126.6 129.3 130.5 132.0 134.5 136.5 139.0 141.0 142.5 145.7 147.3 149.3 151.6 152.7 154.6 155.4 156.4 158.1 158.5 158.5 158.8 157.9 157.5 156.9 156.3 155.8 154.4 152.9 150.3 149.5 147.6 145.2 143.8 141.0 139.7 136.6 134.0 131.5 130.1 128.6 127.3 124.1 123.3 123.4 122.8
122.1 121.4 121.8 120.3 121.6 122.4 123.0 123.4 122.9 124.9 125.1 126.8 127.3 128.0 129.3 131.3 132.5 131.9 133.9 134.4 135.5 136.9 137.8 138.4 138.4 139.2 139.4 139.3 139.5 140.2 139.2 138.6 139.6 138.4 138.5 136.6 136.1 135.3 135.2 133.8 133.0 131.5 131.4 129.2 128.6 126.2 125.3 125.2 123.7 123.2 123.1 122.4 121.8 121.2 121.1 121.2 122.0 120.9 123.1 122.3 123.1 124.7 126.0 128.1 128.9 131.8 133.0 136.1 136.8 139.0 141.0 143.4 144.5 146.5 148.3 151.2 152.3 153.6 154.6 155.2 155.2 155.6 155.5 156.5 155.4 155.8 155.2 154.2 152.0 151.5 149.2 147.9 146.3 143.5 142.0 140.1 138.7 136.3 133.5 132.1
130.1 128.2 126.5 125.5 124.5 122.8 122.0 121.2 120.8 120.9 120.1 120.9 121.5 122.2 123.8 124.4 127.2 128.4 129.9 131.1 132.5 135.5 137.7 141.1 141.9 144.5 146.4 148.6 150.1 151.4 153.7 153.6 156.4* 156.7* 157.3 158.0 157.8 157.1 157.4 155.5 155.9 155.1 153.8 152.2 150.7 148.4 146.4 145.2 143.2 140.4 138.1 136.0 134.4 132.3 130.4 127.9 126.6 125.2 123.9 122.9 122.5 121.4 120.7 120.0 121.4 121.5 121.4 122.9 123.4 124.6 126.6 128.2 131.0 131.7 133.6 135.1 137.9 139.9 142.0 144.3 146.7 148.7 150.7 151.5 153.2 154.3 155.7 156.7 156.0 157.7 158.1 157.0 157.3 155.9 155.4 153.8 152.8 151.6 149.5 148.0
146.5 143.3 142.0 139.4 137.8 135.7 133.7 131.7 129.5 127.8 126.2 124.7 122.6 122.4 121.6 119.9 121.1 120.5 120.0 120.9 121.8 122.6 123.7 124.2 126.3 128.6 130.1 131.2 133.9 136.3 138.8 139.6 141.8 143.9 147.0 148.9 150.1 152.5 152.2 154.3 155.1 156.6 156.9 157.9 156.7 156.9 157.1 157.2 155.3 154.5 153.3 151.6 150.4 148.2 146.6 144.6 141.3 139.3 138.1 134.5 133.4 131.7 129.5 127.7 126.6 123.9 122.8 123.1 120.6 120.4 121.1 119.5 121.1 120.7 121.7 122.2 123.8 125.3 126.8 128.4 129.6 131.4 133.4 135.0 137.1 140.1 142.1 143.6 146.1 147.1 148.6 151.4 153.1 153.4 155.7 156.8 156.7 158.1 156.0 156.5
156.0 155.2 155.3 153.4 151.8 151.6 150.9 148.1 145.6 144.4 141.9 139.6 137.5 135.5 133.2 131.2 129.1 126.9 125.6 124.3 123.6 122.2 121.7 120.7 120.4 119.2 120.9 120.7 120.2 120.9 122.3 122.0 123.0 123.1 124.5 125.2 126.3 126.8 128.7 128.8 130.8 130.9 133.0 134.8 134.8 136.1 135.0 137.0 136.6 137.8 138.4 137.5 138.3 137.6 137.8 137.2 137.7 136.7 136.0 135.6 134.8 134.0 132.7 132.0 130.7 129.8 128.8 127.6 126.6 125.8 124.2 123.3 122.9 122.0 121.0 121.2 119.9 120.0 120.6 119.4 119.8 119.8 120.8 121.9 122.8 123.8 124.4 126.9 127.5 130.0 131.2 133.3 134.6 137.6 140.3 142.3 143.7 145.6 146.5 147.9
149.7 151.3 152.5 153.7 153.5 154.4 154.5 154.4 154.1 153.9 153.2 152.3 150.4 149.7 147.8 147.4 145.3 142.7 140.8 140.0 138.3 135.9 133.3 130.6 129.4 127.8 126.4 123.9 122.8 121.6 121.1 119.6 119.3 119.1 119.4 119.2 121.0 120.9 122.0 122.9 125.0 125.0 126.8 129.3 131.0 133.1 135.3 136.3 139.7 140.7 143.3 145.6 146.3 149.1 150.3 152.0 154.1 153.9* 154.4* 154.9 156.1 156.4 155.1 155.7 155.0 154.6 152.0 151.4 150.5 149.0 146.7 145.1 143.0 140.6 138.4 136.3 134.6 132.9 131.6 129.2 126.9 124.8 124.1 122.2 121.0 121.1 120.5 119.5 118.5 120.0 120.5 120.3 120.7 122.5 123.3 124.6 127.1 127.6 129.7 131.7
133.5 136.0 139.0 139.7 142.0 145.1 145.8 147.5 148.4 151.1 152.7 153.7 154.4 154.5 155.3 156.1 156.0 155.4 154.5 153.5 153.0 152.2 150.6 149.4 148.1 145.8 144.0 141.6 140.0 136.2 134.5 133.4 131.2 129.3 126.5 126.0 123.8 122.9 122.0 121.3 120.8 118.8 118.9 119.0 118.6 120.2 120.1 121.0 121.2 123.7 125.3 127.6 128.6 129.4 132.7 133.9 136.8 139.3 140.4 142.7 144.6 146.2 149.5 149.3 151.1 152.8 154.1 154.1 154.9 155.0 155.1 155.1 154.7 154.1 153.5 153.1 150.8 150.2 147.4 146.9 145.5 143.0 140.6 139.0 136.9 134.7 132.8 129.5 128.1 125.7 124.8 123.0 122.7 120.4 121.2 119.6 118.5 119.2 118.4 118.4
119.1 120.2 121.7 122.5 123.0 125.4 126.2 129.0 130.7 132.1 134.6 137.1 138.1 141.0 142.9 144.7 146.5 147.6 151.0 150.2 153.5 154.7 153.8 154.8 154.8 155.4 154.9 154.2 154.0 153.1 152.7 149.9 149.2 147.6 145.8 144.2 142.1 139.7 137.7 136.7 133.5 131.9 130.4 126.8 125.5 124.8 123.4 122.0 121.3 120.1 119.7 118.3 118.5 118.5 118.5 118.5 118.7 120.3 120.6 122.1 122.2 123.4 123.2 124.2 125.4 126.7 127.1 128.7 129.7 130.7 131.1 132.9 132.8 134.9 134.0 135.1 135.5 135.8 136.4 136.2 136.7 136.9 136.1 135.7 136.1 135.5 133.9 133.6 133.5 131.1 131.3 130.3 129.1 127.0 127.2 126.1 124.6 123.8 123.2 121.7
120.9 120.8 119.5 120.0 119.0 118.0 118.5 119.6 118.4 119.3 119.6 119.4 120.1 122.4 123.4 124.6 126.5 128.6 130.3 131.7 133.1 136.3 137.6 139.5 142.3 143.7 145.1 146.8 148.1 149.4 150.3 151.0 152.5 152.0 152.8 152.3 152.6 152.0 151.3 150.5 150.3 148.2 146.1 144.9 143.2 141.4 139.9 138.4 135.8 133.9 132.4 130.5 128.8 127.4 125.3 123.1 122.6 121.3 120.7 119.2 118.4 119.4 117.5 119.3 118.2 119.2 119.2 121.2 121.8 123.4 125.0 126.8 127.9 131.2 131.8 133.6 136.0 138.4 139.7 142.2 144.4 145.8 147.8 148.5 150.1 152.2 152.6* 152.4* 154.8 153.7 153.8 153.9 153.5 153.5 152.0 150.6 150.4 148.5 146.7 144.6
143.1 140.7 139.4 137.5 134.9 132.5 130.5 129.8 126.6 125.1 124.2 121.8 122.0 120.6 119.0 118.0 117.9 118.3 118.7 117.8 119.0 120.3 120.5 121.2 122.7 124.6 125.8 127.5 130.0 131.3 133.2 135.7 137.8 138.5 141.2 144.3 146.6 146.8 149.2 151.0 151.0 152.0 152.9 154.0 154.5 153.9 153.9 153.8 153.2 152.5 150.2 149.9 148.1 147.2 145.0 142.6 140.6 139.0 137.5 135.5 132.4 131.1 128.6 127.4 125.3 122.6 122.3 121.2 119.4 118.9 119.0 117.4 117.8 117.3 117.8 118.2 118.8 119.8 120.9 122.3 123.3 124.2 126.8 129.5 131.3 132.9 134.9 136.5 139.1 141.0 143.2 144.5 146.3 148.3 148.9 151.1 151.9 152.5 152.8 153.0
153.6 152.8 152.5 152.8 151.9 150.7 150.1 147.5 146.7 144.8 143.2 141.0 139.7 138.0 135.5 133.5 131.9 129.6 127.0 126.0 124.5 123.1 121.5 119.8 117.9 118.0 117.8 117.9 117.9 117.5 118.7 117.8 118.7 121.0 122.3 122.8 124.5 126.7 127.8 129.9 132.7 133.3 134.3 137.9 140.4 142.2 144.2 146.3 147.3 149.0 149.6 150.1 152.7 152.3 152.0 153.9 153.2 152.8 152.6 152.3 151.2 149.7 148.7 146.9 147.2 143.5 142.5 139.8 137.5 135.9 134.1 132.5 130.4 128.6 126.0 124.6 123.7 122.2 121.0 118.7 118.0 117.6 117.2 117.3 116.6 116.8 116.9 118.5 118.3 118.1 119.9 120.5 121.4 121.4 122.2 123.6 124.3 124.9 127.1 127.7
128.2 0.5 0.1 0.3 0.4 -0.1 0.0 0.1 -0.0 0.0 -0.6 -0.1 -0.5 -0.5 -0.1 0.1 -0.6 0.1 0.3 -0.7 -0.0 0.2 1.3 -0.3 0.2 0.0 -0.2 0.2 -0.1 0.2 0.1 0.1 -0.8 -0.3 0.7 -0.0 -0.5 -0.3 0.8 -0.4 -0.1 -0.6 -0.4 0.1 -0.2 0.5 0.6 -0.0 0.4 -0.8 -0.2 -0.6 -0.1 0.2 0.2 0.2 -0.1 0.3 0.9 0.3 -0.4 -0.1 0.3 0.7 -0.1 -0.7 0.7 0.8 0.2 -0.3 0.3 -0.8 0.0 0.7 -0.3 -0.6 0.0 0.6 -0.3 -0.5 0.2 0.7 -0.3 0.5 -0.1 -0.7 -0.3 -0.8 -0.9 0.7 0.2 -0.0 -0.4 0.5 -0.9 -0.7 -0.5 0.3 0.5 -0.0
0.4 0.7 0.4 0.2 -0.2 0.4 0.0 1.3 -0.2 0.3 0.8 -0.6 0.1 0.3 -0.6 -0.4 -0.8 -0.0 -0.3 0.3 -0.3 0.2 -0.6 0.0 -0.9 0.1 -0.2 -0.3 -0.1 -0.8 -0.3 -0.5 -0.1 -0.2 -0.2 -0.1 -0.8 0.3 0.7 0.5 -0.3 0.4 0.9 -0.0 -0.1 0.3 0.5 -0.9 0.5 -0.1 0.1 0.0 -0.8 -0.4 -0.3 -0.6 -0.9 0.1 1.0 -0.4 -0.4 -0.2 1.3 -0.1 0.0 -0.4 0.6 -0.4 -0.4 -0.2 -0.5 -0.6 -0.2 0.6 1.0 -0.3 0.3 0.2 -0.4 -0.4 0.2 -0.3 -0.5 0.2 -0.5 0.3 -0.6 0.8 -0.2 -0.6 -0.3 0.2 -0.2 -0.5 -0.1 0.1 0.1 0.6 -0.7 -0.1
0.4 -0.1 1.3 -1.1 0.1 -0.0 0.9 -0.3 0.3 -0.2 0.4 -0.4 -0.5 -0.3 -0.6 -0.1 -0.6 -0.4 0.5 -0.7 -0.2 0.3 -0.2 -0.0 -0.3 0.2 0.6 0.2 0.6 0.8 -0.4 0.0 -0.1 -0.3 0.6 -0.9 0.4 -1.1 -0.2 0.2 -0.0 0.2 0.9 -0.9 -0.4 0.4 -0.1 0.6 -0.1 -0.1 -0.6
