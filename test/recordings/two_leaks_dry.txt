-0.3 0.0 0.2 -0.1 0.0 0.2 0.3 -0.1 0.1 -0.1 -0.1 -0.4 0.3 0.3 0.4 -0.3 0.1 0.1 0.2 -0.1 -0.1 0.3 -0.1 0.2 -0.1 0.1 0.2 -0.3 0.1 0.1 0.2 0.0 -0.1 -0.2 0.1 0.3 -0.0 -0.0 0.1 0.2 -0.2 0.1 -0.2 -0.1 -0.2 -0.1 0.1 0.0 -0.0 0.2 0.1 0.4 0.0 0.0 0.1 -0.1 -0.1 0.2 -0.2 0.1 -0.1 -0.1 0.3 0.0 -0.2 0.0 0.2 0.1 0.1 0.0 -0.2 0.3 -0.2 0.0 -0.2 -0.3 0.2 -0.0 0.3 0.3 0.1 -0.1 -0.2 0.3 -0.0 0.1 0.1 -0.4 0.4 0.0 -0.1 0.1 0.0 0.0 0.1 -0.1 -0.0 0.2 -0.1 -0.3
-0.0 0.1 0.3 -0.3 0.1 0.1 0.2 0.1 -0.0 -0.0 0.3 0.1 -0.0 0.1 0.2 0.0 -0.0 -0.2 0.3 0.2 -0.0 -0.2 -0.2 0.1 0.3 0.1 0.3 -0.1 -0.0 -0.0 -0.0 -0.4 0.1 -0.2 0.2 -0.0 0.1 -0.1 -0.1 -0.1 0.1 0.4 0.0 -0.1 -0.0 -0.0 0.3 -0.3 -0.1 0.1 -0.4 0.1 -0.1 0.2 0.2 -0.5 -0.2 -0.1 -0.1 -0.1 0.2 -0.1 0.2 -0.3 0.1 0.0 -0.0 0.0 -0.1 0.0 0.1 -0.1 -0.2 -0.2 -0.1 -0.1 -0.0 0.1 -0.1 0.0 -0.2 -0.1 -0.0 -0.2 0.1 -0.2 0.0 -0.2 -0.0 -0.1 0.2 -0.1 0.2 0.0 0.1 0.4 -0.2 0.2 0.0 0.2
-0.3 0.3 -0.2 -0.0 -0.1 -0.2 -0.1 -0.2 0.1 -0.2 -0.0 0.2 -0.1 0.2 -0.2 0.0 0.0 -0.2 0.0 0.3 -0.0 -0.1 0.2 -0.2 0.1 0.0 0.4 0.4 0.0 0.1 0.1 0.0 0.1 0.2 -0.0 0.0 -0.3 0.3 0.2 0.0 -0.2 -0.2 -0.1 -0.3 0.1 -0.0 0.1 -0.4 -0.1 0.4 -0.5 0.2 0.0 0.0 -0.0 -0.0 0.1 -0.1 0.0 0.2 0.1 -0.3 0.2 -0.2 -0.1 0.1 0.0 0.2 0.1 0.1 -0.1 0.0 -0.4 0.4 0.3 -0.0 0.2 0.3 -0.0 0.1 -0.1 0.5 0.0 0.0 0.2 -0.2 -0.1 -0.3 0.0 0.2 -0.1 -0.2 -0.1 0.2 -0.1 0.3 0.3 -0.4 -0.1 0.1
552.5 542.3 532.1 522.5 512.9 502.8 493.0 484.1* 474.2 464.4 455.2 445.5 434.7 425.2 415.0 405.0 395.3 384.3 375.0 364.3 354.8 345.8 336.3 327.3 319.0 310.6 302.8 295.6 288.8 282.8 277.3 272.1 267.7 263.5 259.6 256.1 252.7 249.4 246.5 243.8 241.1 239.3 237.0 234.9 232.6 231.0 229.0 227.0 224.9 222.7 220.7 219.0 216.4 214.3 211.9 209.0 206.5 204.1 201.0 198.5 195.7 192.5 189.8 187.2 184.3 181.8 179.0 177.0 174.4 171.9 169.7 167.8 166.2 164.9 163.7 162.9 162.1 161.8 161.4 161.4 161.9 162.2 163.2 163.9 164.9 165.7 166.4 167.9 168.8 169.5 170.2 170.1 171.2 171.0* 170.5 170.5 170.0 168.9 168.3 167.2
165.0 164.0 162.4 160.2 158.3 156.0 153.9 151.5 149.7 147.4 145.5 144.2 142.5 140.8 139.8 138.8 138.4 137.6 137.5 138.2 139.0 139.7 141.5 143.0 145.8 147.8 150.1 153.2 155.7 158.4 161.0 163.7 166.4 168.0 169.6 171.2 172.9 173.1 173.8 173.5 172.9 171.9 170.8 169.2 167.0 164.5 162.1 159.2 156.2 153.5 150.8 147.6 144.7 141.8 139.3 136.9 135.1 133.9 132.5 132.0 131.3 131.3 132.0 133.1 134.5 135.9 137.8 139.7 142.6 144.6 147.6 150.1 153.0 156.0 158.3 160.2 162.7 164.1 166.0 167.1* 168.1 168.1 168.9 168.5 167.5 166.4 164.8 163.1 161.0 158.4 156.3 153.4 150.8 147.8 145.0 142.2 140.0 137.1 135.1 133.7
132.0 130.9 130.2 129.9 129.8 130.5 130.2 131.0 131.8 132.5 133.3 134.4 135.1 136.6 137.9 139.2 139.8 141.2 141.7 143.0 143.9 144.7 145.0 145.3 145.5 145.7 145.5 145.2 144.9 144.2 143.7 142.5 141.5 140.7 139.4 138.3 137.2 135.9 134.6 133.8 132.8 131.7 131.4 130.3 130.2 129.7 129.2 129.7 129.6 129.7 130.9 132.1 132.9 134.6 136.1 137.6 138.8 140.6 142.6 144.1 145.8 147.5 149.1 150.3 151.4 151.9* 152.7 153.3 152.8 152.5 152.9 151.8 150.9 150.5 148.9 147.8 146.3 144.1 142.6 140.8 139.5 137.4 135.8 134.3 132.9 131.9 131.0 130.3 129.8 129.3 129.5 129.3 130.4 131.5 133.2 135.3 136.9 139.4 142.4 145.1
147.5 150.7 153.8 156.3 158.8 161.1 163.5 165.3 166.6 168.0 168.7 169.3 168.6 168.3 167.4 166.1 164.1 162.6 159.9 157.7 155.1 152.5 149.3 146.1 143.8 141.0 138.3 135.9 134.2 132.2 130.9 130.1 129.4 129.1 129.5 130.3 131.1 132.1 134.1 136.1 138.4 140.6 143.8 146.0 149.2 151.8 154.5 157.1 159.5 161.4 163.3 164.8 165.6* 166.7 166.9 167.1 166.6 166.1 165.1 163.7 161.6 159.3 157.1 154.8 151.7 148.8 146.3 143.5 141.2 138.6 136.3 134.2 132.7 131.0 130.4 129.4 129.0 129.2 129.1 129.8 130.4 131.1 131.5 132.4 133.7 134.4 135.8 137.0 138.2 139.3 140.4 141.2 142.0 143.0 143.8 144.2 144.6 144.4 144.8 144.6
144.4 143.9 143.4 142.4 141.9 140.9 139.9 138.7 137.1 136.5 135.6 134.5 133.4 132.2 131.5 130.3 130.1 129.5 129.4 128.8 128.9 129.4 130.0 130.2 131.3 132.0 134.3 135.3 137.0 138.5 140.7 142.1 143.6 145.2 146.9 148.0 149.4 150.5 151.3* 152.0 152.6 152.5 152.7 152.0 151.3 151.0 150.2 148.5 147.2 146.1 144.1 142.5 140.5 139.0 137.2 135.9 134.4 132.6 131.5 130.5 129.9 128.5 128.8 128.8 128.8 129.8 130.9 131.9 134.4 136.6 138.6 141.0 143.9 146.9 149.7 152.3 154.8 157.6 160.3 162.5 164.4 166.1 167.1 167.6 168.3 168.0 168.0 167.1 166.4 163.9 162.4 160.1 157.7 155.4 152.7 149.5 146.9 144.0 141.0 138.6
136.3 134.0 132.2 130.8 129.6 128.9 128.3 129.1 129.3 130.1 131.8 132.9 135.1 137.4 139.6 142.3 144.7 147.5 150.2 152.9 155.4 157.8 160.2 162.0 163.9 165.0* 165.7 166.6 166.4 166.4 165.7 164.4 163.1 161.6 159.6 157.4 155.1 152.5 149.9 146.8 144.2 141.9 138.6 136.6 134.6 132.9 131.3 130.0 129.5 128.4 128.4 128.6 128.7 129.5 130.0 130.8 131.4 132.5 133.7 134.6 136.3 137.0 138.1 139.1 140.3 141.0 142.0 142.6 144.0 144.0 144.4 144.4 144.1 144.5 144.0 143.1 142.7 141.9 140.6 139.9 138.9 138.2 136.5 135.5 134.2 133.3 132.2 131.1 130.3 129.8 129.4 129.1 128.6 128.6 128.6 128.7 129.8 130.5 131.6 132.6
133.5 135.3 136.5 138.8 140.2 142.4 143.8 145.3 146.7 148.1 149.6 150.4 151.1* 151.6 151.9 152.3 151.9 151.6 150.9 149.6 149.0 147.7 146.4 144.6 143.3 141.8 140.0 138.1 136.2 135.1 133.2 132.1 130.7 129.5 129.6 128.6 128.3 128.5 129.1 129.6 130.3 132.2 133.9 136.2 138.6 141.2 143.7 146.9 149.9 152.3 155.4 157.2 160.0 162.0 164.0 165.5 166.2 167.0 168.0 168.0 167.2 166.5 165.0 163.2 161.7 159.3 156.7 154.0 151.8 149.0 145.9 142.8 140.4 137.9 135.9 133.4 131.6 130.0 129.0 128.4 128.2 128.4 129.1 130.3 131.2 132.7 134.5 136.9 139.1 141.7 144.2 146.8 149.5 152.2 155.1 157.6 159.7 161.4 163.2 164.3*
165.3 165.8 165.8 165.6 165.4 164.4 162.8 161.2 159.2 156.9 154.7 152.2 149.4 147.0 143.9 141.4 138.8 136.4 134.4 132.4 131.1 129.7 128.9 128.2 128.1 128.4 128.6 128.8 129.5 130.3 131.4 131.9 132.8 134.2 135.6 136.3 137.4 138.4 139.7 140.8 141.6 141.9 142.5 143.4 143.6 143.7 144.0 144.2 143.2 143.2 142.2 141.8 140.6 139.3 138.7 137.9 136.5 135.4 134.4 133.4 132.2 131.2 130.2 129.5 128.8 128.3 128.2 128.0 128.1 128.5 128.7 129.2 130.0 131.3 133.1 134.4 136.2 137.7 139.1 141.0 142.5 144.5 145.9 146.9 148.3 149.4 150.7* 150.8 151.0 151.7 151.7 151.5 150.4 150.1 148.6 147.8 146.1 144.8 143.4 141.3
139.9 138.2 136.6 134.9 133.8 132.2 130.6 130.0 128.9 128.7 128.0 127.7 128.1 128.5 129.6 131.1 132.7 135.0 136.9 139.5 142.0 144.7 147.8 150.7 153.3 155.9 158.4 160.5 162.4 164.3 165.7 166.5 167.1 167.4 167.0 166.3 165.2 163.7 162.2 159.6 158.0 154.9 152.4 149.9 146.8 144.0 141.5 138.8 136.2 134.3 132.5 130.7 129.5 128.4 128.0 127.6 128.1 128.7 129.7 131.0 133.2 134.5 137.2 139.8 142.2 144.8 147.6 149.9 152.6 155.3 157.3 159.6 161.2 163.0 164.3* 165.0 165.5 165.5 165.0 164.2 162.7 162.0 160.1 158.0 155.7 153.2 150.9 147.9 145.0 142.5 139.8 137.4 135.5 133.1 131.3 129.7 129.0 128.1 128.0 127.7
128.2 128.2 128.6 129.3 129.6 130.7 131.6 132.4 133.8 135.0 136.0 137.1 138.4 139.1 140.3 141.3 141.9 142.3 142.9 142.5 143.1 143.4 143.0 142.7 142.1 141.4 140.6 140.1 139.2 138.1 136.9 136.0 134.6 133.6 132.6 131.2 130.4 129.6 129.0 128.7 127.9 128.0 127.6 128.3 127.5 128.4 129.4 130.3 131.6 132.8 133.9 136.1 137.4 138.8 140.4 142.9 144.0 145.1 146.6 148.3 149.1 149.7* 150.5 151.1 151.1 150.8 150.7 149.8 149.5 147.9 147.2 145.9 144.6 142.6 141.2 139.6 137.5 136.1 134.4 132.8 131.9 130.7 129.3 128.8 128.0 127.7 127.6 127.6 128.1 128.8 130.2 131.9 134.3 136.4 138.9 141.4 144.1 146.9 149.6 152.6
155.5 157.9 159.6 161.8 163.8 165.0 166.2 166.2 166.7 165.8 165.8 164.9 163.3 161.7 159.9 157.4 154.8 152.5 149.7 146.7 143.8 141.1 138.6 135.8 133.6 131.7 130.3 129.1 127.9 127.4 127.2 127.4 128.3 129.2 130.5 132.1 134.0 136.6 138.2 141.1 144.0 146.5 149.0 151.5 154.0 156.4 158.5 160.5 162.1 163.5* 164.2 164.6 164.8 164.5 163.7 163.0 161.6 160.3 158.2 155.7 153.3 150.8 148.6 145.5 143.0 140.1 137.6 135.6 133.6 131.2 130.0 128.9 127.9 127.2 127.0 127.4 127.5 128.0 128.3 129.3 130.1 131.0 132.0 132.9 134.3 135.3 136.2 137.4 138.3 139.2 140.0 141.3 142.0 142.2 143.1 142.6 142.9 142.9 142.0 141.7
141.6 140.7 139.9 138.7 137.8 137.0 135.7 134.7 133.7 132.6 131.5 130.0 129.4 128.7 127.9 127.7 127.1 127.7 126.7 127.1 127.8 128.6 129.4 130.2 131.0 133.0 134.2 136.0 137.4 139.1 140.9 142.8 144.2 145.3 146.9 147.7 148.8 149.8* 150.1 150.4 150.3 150.5 150.0 149.7 148.2 147.2 146.2 144.6 143.0 141.4 140.5 138.4 136.7 134.9 133.5 132.0 130.5 129.4 128.6 127.6 127.1 127.1 127.1 127.0 128.3 129.0 130.9 132.2 134.3 136.5 138.9 141.5 144.5 147.5 150.6 152.8 155.4 157.4 160.0 162.0 163.4 164.3 165.7 166.0 166.3 165.6 165.0 163.9 162.6 160.5 158.5 156.7 153.8 151.0 148.8 145.3 142.7 140.0 137.6 135.1
132.7 131.2 129.2 128.6 127.0 127.0 127.0 127.0 128.0 128.8 130.2 131.6 133.8 136.2 138.2 140.9 143.5 146.1 148.7 151.7 154.0 155.8 158.3 160.3 161.8 163.1* 163.9 164.3 164.1 164.1 163.2 162.3 160.7 158.9 157.3 155.1 152.8 149.7 147.7 144.7 141.9 139.6 137.3 135.0 132.5 131.2 129.3 128.1 127.5 127.1 127.0 127.1 127.2 127.4 128.1 128.8 129.8 130.2 131.0 132.7 133.8 134.8 135.8 136.5 138.1 138.6 139.8 140.4 141.4 141.4 142.4 142.5 142.0 141.8 141.8 141.5 140.8 140.3 139.3 138.5 137.6 136.5 135.1 134.0 132.8 132.0 131.3 130.0 129.0 128.5 127.7 127.2 127.2 126.9 126.6 126.9 127.3 127.8 128.6 129.5
130.6 132.1 134.1 135.4 137.0 138.6 140.1 142.1 142.8 145.0 145.8 147.2 148.2 149.1* 149.6 149.4 149.9 149.4 149.5 149.0 148.0 147.0 145.7 144.6 143.2 141.8 139.9 138.1 136.1 134.8 133.3 131.6 130.8 129.5 128.5 127.9 126.8 127.0 126.6 127.0 127.4 128.1 129.4 131.2 133.2 135.4 137.9 140.2 142.8 145.8 148.8 151.3 154.2 156.3 158.8 160.3 162.2 163.2 164.2 165.1 165.4 165.4 164.8 163.5 162.1 161.1 158.9 156.9 154.4 151.5 149.2 146.2 143.2 141.1 138.5 135.8 133.4 131.6 130.1 128.3 127.6 126.7 126.5 126.5 126.8 127.8 129.3 130.8 132.1 134.5 136.7 139.1 141.8 144.3 147.3 149.8 152.0 154.4 156.5 158.6
160.6 161.7* 162.8 163.4 163.9 163.2 163.0 162.2 161.2 159.1 157.6 155.9 153.4 150.8 148.6 146.3 143.2 140.4 137.7 135.6 133.4 131.6 129.6 128.1 127.5 126.5 126.4 126.4 126.4 126.5 127.3 128.0 128.5 129.3 130.3 131.6 132.7 133.3 134.7 135.7 136.8 137.9 138.7 139.5 140.5 140.6 141.1 142.1 141.8 141.9 141.6 141.4 140.7 140.3 139.7 138.5 137.8 137.0 135.6 134.9 133.6 132.8 131.3 130.2 129.2 128.4 127.4 126.9 126.7 126.1 126.3 126.1 126.2 126.8 127.4 128.2 129.5 130.6 131.8 133.6 135.4 137.0 138.0 139.9 141.3 143.2 144.2 145.9 146.7 147.8 148.2* 149.0 149.0 148.9 149.1 149.2 148.3 147.1 146.3 145.6
144.2 0.4 -0.0 0.0 -0.2 -0.1 0.2 0.3 -0.1 0.1 0.2 0.0 0.1 0.0 -0.1 -0.2 -0.0 0.1 -0.1 0.3 -0.0 0.0 0.2 0.0 0.2 -0.0 0.1 0.0 0.2 0.0 -0.2 0.1 -0.3 0.3 -0.5 0.0 -0.1 -0.2 0.4 -0.1 -0.1 -0.3 -0.1 0.2 0.0 0.1 0.0 0.1 -0.2 0.3 0.1 -0.1 -0.6 -0.2 -0.0 -0.2 -0.2 0.1 -0.0 -0.1 -0.1 -0.3 0.1 -0.1 0.2 -0.0 -0.2 -0.0 0.2 0.1 0.1 0.3 -0.1 0.1 0.0 0.2 0.1 -0.2 -0.0 -0.1 0.1 0.0 -0.2 -0.1 -0.1 -0.3 -0.0 0.2 -0.2 0.2 -0.2 -0.2 -0.2 -0.1 0.3 -0.1 0.1 -0.0 0.1 -0.3
0.1 0.1 -0.0 0.1 0.1 0.0 0.2 -0.2 0.1 -0.2 0.2 -0.0 -0.1 0.0 0.3 -0.4 0.3 0.1 -0.2 0.0 -0.3 -0.2 -0.1 0.3 0.1 -0.0
