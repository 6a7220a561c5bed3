0.2 -0.0 0.0 0.1 -0.3 -0.1 -0.4 -0.3 -0.1 -0.2 0.4 0.2 -0.3 -0.3 -0.1 -0.1 0.1 0.0 -0.1 0.1 0.0 -0.0 -0.0 -0.1 0.2 -0.4 -0.0 0.2 0.0 0.1 -0.2 0.3 -0.0 -0.0 0.3 -0.1 0.3 -0.1 0.1 -0.2 -0.1 0.0 -0.1 -0.1 -0.1 0.1 -0.2 0.2 -0.2 0.1 0.1 0.4 0.0 0.1 0.2 -0.1 0.1 -0.2 0.0 -0.1 0.1 -0.1 -0.1 -0.2 0.3 0.0 -0.1 -0.1 -0.3 0.1 -0.2 0.1 -0.1 0.1 0.2 0.4 0.0 0.3 -0.0 -0.3 0.3 0.3 0.0 -0.1 0.0 0.1 0.3 0.1 0.1 0.3 -0.4 -0.0 -0.0 0.4 0.3 -0.4 -0.2 -0.3 -0.4 0.1
0.2 -0.0 0.1 -0.1 -0.0 0.2 0.0 0.0 -0.2 -0.1 0.0 -0.1 -0.0 0.3 -0.5 0.1 0.1 -0.1 -0.1 -0.0 -0.1 0.1 -0.2 0.1 0.5 0.3 0.2 -0.0 -0.0 0.1 0.0 -0.2 0.1 0.3 0.0 0.1 0.1 -0.1 -0.2 -0.2 -0.2 0.1 -0.3 0.1 -0.3 0.4 0.1 -0.3 0.1 -0.1 -0.2 -0.1 -0.0 -0.0 0.2 -0.0 -0.1 -0.2 0.0 0.3 -0.1 0.0 0.1 -0.0 -0.4 0.1 -0.2 0.3 -0.2 -0.1 -0.0 -0.1 -0.1 0.2 0.0 0.0 -0.0 0.2 0.5 0.0 0.1 -0.3 -0.1 -0.2 -0.2 0.2 0.1 -0.4 0.2 -0.3 0.2 -0.0 0.2 -0.5 -0.0 0.2 0.2 -0.0 0.2 -0.0
0.2 0.2 -0.1 0.2 0.1 -0.1 -0.0 -0.2 -0.2 -0.3 -0.2 -0.1 -0.0 0.1 0.1 0.2 0.0 -0.0 0.0 -0.1 -0.2 0.1 0.5 -0.1 0.0 0.1 -0.0 -0.0 -0.2 -0.3 0.1 0.1 -0.1 -0.2 0.1 0.1 -0.0 0.1 0.0 0.3 -0.3 -0.0 -0.3 0.1 0.2 0.0 0.2 0.2 -0.2 -0.2 -0.4 -0.1 -0.4 0.1 -0.0 0.5 -0.1 -0.1 -0.1 -0.1 -0.6 0.1 -0.0 -0.0 -0.2 0.1 0.1 -0.0 0.3 0.2 0.1 -0.1 -0.2 0.0 -0.1 0.2 -0.3 0.2 -0.1 -0.3 -0.1 -0.2 -0.2 0.1 -0.1 -0.2 0.2 0.0 0.1 0.0 -0.4 -0.1 -0.0 0.2 -0.0 -0.2 -0.2 0.6 0.2 0.1
532.6 520.1 509.0 498.2 487.5 477.2 467.5 458.1 449.2 440.1 431.6 422.4 414.0 405.3 396.8 388.5 379.4 371.2 363.4 354.7 346.5 338.7 330.7 322.9 315.5 308.1 301.2 294.4 288.3 283.0 277.1 271.9 267.7 264.0 260.7 258.7 256.7 255.5 254.7 254.1 254.2 254.1 253.6 253.4 253.4 252.5 251.6 250.1* 248.0 245.9 243.1 239.8 235.7 232.0 227.2 222.4 216.7 211.5 206.7 201.1 196.6 191.2 187.3 182.7 179.9 176.9 174.6 172.9 171.6 170.7 170.5 170.3 170.5 170.8 171.7 172.9 173.9 174.9 176.3 177.5 177.9 178.1 178.9 178.5 178.0 177.2 176.0 175.0 173.2 171.0 168.8 166.2 163.8 161.4 158.4 155.5 153.1 151.0 148.9 147.1
145.3 143.9 143.3 142.5 142.8 143.7 145.2 147.0 148.9 151.5 154.8 158.0 160.9 164.4 167.0 169.8 171.9 174.4 175.9* 176.8 176.9 177.1 175.7 173.9 172.4 169.7 167.0 163.0 160.1 156.3 152.2 148.7 145.6 142.6 139.7 137.3 135.7 134.2 133.5 133.6 133.3 134.4 134.7 136.0 136.9 138.0 138.8 140.4 141.3 142.8 144.1 144.8 146.3 146.7 147.3 147.6 148.0 147.6 147.2 146.5 145.3 144.3 143.7 142.3 140.9 139.3 138.0 136.3 135.1 133.6 132.6 131.4 131.2 130.7 130.5 131.0 131.5 133.3 135.0 137.5 140.0 143.1 146.4 148.9 152.8 155.8 159.1 161.5 163.9 165.5 166.9* 167.8 168.1 167.6 166.4 165.2 163.5 160.5 157.9 155.1
151.4 148.5 145.1 141.9 138.9 136.2 133.6 132.0 130.7 130.1 129.7 130.4 130.3 131.6 132.9 133.9 136.1 138.2 140.1 142.2 144.2 146.4 147.9 149.5 151.3 152.2 153.0 153.4 153.7 153.2 152.3 151.5 150.0 148.6 147.1 144.9 143.0 140.6 138.5 136.7 134.7 133.4 132.1 131.0 130.1 129.6 130.1 129.9 131.5 132.8 135.1 137.9 140.6 143.7 147.2 150.7 154.3 157.5 160.7 163.4 165.9 167.4* 168.5 168.8 168.8 168.7 167.3 165.9 163.4 160.7 157.7 154.0 150.6 147.3 144.0 140.6 137.3 134.7 132.9 131.2 129.9 129.2 129.5 129.9 130.1 130.7 131.7 132.9 133.7 135.3 136.6 138.3 139.4 140.7 142.1 143.1 143.6 144.6 145.0 145.0
145.2 144.9 144.0 143.2 142.2 141.6 140.4 139.0 137.5 136.0 134.9 133.3 132.0 131.6 130.2 130.0 129.3 128.9 129.2 130.2 131.2 133.1 135.2 137.7 140.7 144.1 147.1 150.7 154.1 156.9 159.4 162.1 164.2 165.3* 166.7 166.8 166.7 166.1 164.3 162.7 160.4 158.2 155.1 151.5 148.9 145.4 141.7 139.2 136.5 134.3 132.2 130.5 129.4 129.1 129.1 129.6 130.8 131.6 133.5 135.0 136.9 138.6 140.6 142.8 144.9 146.7 148.2 149.8 151.1 152.1 152.8 152.8 152.7 152.3 151.1 150.5 149.1 146.9 145.1 143.3 140.8 138.7 136.6 135.1 133.2 131.6 130.2 129.6 129.3 128.8 129.4 130.4 131.4 133.7 136.1 139.0 142.0 145.3 148.9 152.0
155.3 158.7 161.8 163.8 166.1 167.3* 168.1 168.8 168.1 167.4 166.4 163.8 161.4 158.5 155.4 152.3 148.9 145.2 142.0 138.7 135.7 133.8 131.8 130.3 129.2 129.0 129.1 129.5 129.7 130.6 131.9 133.0 134.1 135.4 136.7 138.5 139.9 141.1 142.2 142.9 143.4 144.5 144.4 144.8 144.3 144.3 143.6 143.0 141.8 141.0 139.4 138.1 136.8 135.3 133.9 132.5 131.6 130.6 130.1 129.7 128.6 129.0 129.2 130.1 131.7 133.3 136.1 138.6 141.4 144.9 147.8 151.4 154.0 157.2 159.7 162.6 164.3 165.6* 166.3 166.4 165.9 165.3 163.9 162.0 159.3 156.6 153.9 150.5 146.9 143.7 140.8 137.5 135.4 132.7 131.1 129.4 129.1 128.7 128.9 129.6
130.8 131.8 133.5 134.7 136.4 138.5 140.6 142.9 144.7 146.8 148.8 149.5 150.8 151.6 152.1 152.0 152.2 151.4 150.6 149.4 147.7 146.3 144.4 142.5 140.1 138.0 136.2 134.5 132.6 131.0 130.1 129.3 128.5 128.3 128.9 129.8 131.4 133.5 136.2 139.1 141.9 145.3 148.8 152.5 155.4 158.5 161.5 163.8 165.9 166.7* 168.3 168.3 167.4 166.7 165.5 163.4 161.0 157.9 154.8 151.5 148.0 144.8 141.1 138.0 135.8 133.2 130.9 129.6 129.2 128.6 128.9 129.0 129.5 130.1 131.3 132.4 133.9 135.4 136.7 137.8 139.6 140.2 141.6 142.2 143.1 143.7 144.3 144.2 144.4 144.1 143.6 142.7 141.5 139.9 138.6 137.7 136.4 135.1 133.7 132.4
131.3 130.3 129.5 128.9 128.9 128.3 128.8 129.8 131.1 132.8 135.6 137.8 140.5 143.9 147.2 150.4 153.3 156.2 159.0 161.2 163.5 165.0* 165.5 165.7 165.7 165.2 163.5 161.9 159.4 156.8 153.9 150.4 147.4 144.3 141.0 137.8 135.1 132.7 131.1 129.4 128.8 127.9 128.2 129.3 130.0 131.0 132.5 134.1 135.9 138.1 139.9 142.1 144.2 145.6 147.5 148.7 150.4 150.9 152.2 151.9 151.4 151.4 150.3 149.2 148.3 146.6 144.2 142.7 140.4 138.4 136.7 134.2 132.7 131.3 130.1 128.7 128.6 128.3 128.5 129.2 130.8 132.2 134.8 137.6 140.5 143.5 147.3 150.3 154.3 157.4 159.8 162.4 164.3 166.2* 167.2 167.5 167.8 166.2 165.4 163.4
161.5 158.4 155.6 152.1 148.9 145.3 142.1 138.6 136.3 133.6 131.6 130.1 128.6 128.2 128.3 128.6 129.2 129.2 130.8 131.8 132.5 134.3 135.4 136.8 138.2 139.6 141.0 141.7 142.4 143.2 143.6 143.6 144.0 143.7 142.9 142.5 141.6 140.3 139.2 137.7 136.8 135.2 133.9 132.2 131.4 130.4 129.7 129.1 128.4 127.8 128.2 128.3 130.0 131.2 133.3 136.0 138.9 141.5 145.2 148.1 151.5 154.6 157.6 159.6 162.1 163.3* 164.6 165.3 165.6 164.9 163.6 162.0 160.4 157.8 154.9 151.7 149.1 145.6 142.3 139.3 136.4 134.1 131.6 130.2 128.9 127.8 127.7 128.4 129.0 129.8 131.3 132.8 134.4 136.2 138.1 140.2 142.6 144.0 146.0 147.8
149.3 149.8 151.0 151.8 151.6 151.4 150.8 149.7 148.4 146.8 145.5 143.4 141.3 139.0 137.2 135.2 133.2 131.8 130.1 129.2 128.4 128.0 128.3 128.3 129.2 131.0 132.1 134.9 138.1 140.9 144.3 147.9 151.1 154.4 157.8 160.4 162.8 164.8 165.9* 167.0 166.6 166.7 166.1 164.6 162.5 160.1 157.2 154.5 151.0 147.8 143.9 140.7 137.7 134.8 132.7 130.9 128.9 128.3 127.9 127.7 128.4 128.6 129.8 130.6 131.3 132.7 134.1 135.2 136.7 138.0 139.4 140.7 141.3 141.8 142.5 143.4 143.6 143.3 143.5 142.4 141.8 140.9 140.0 138.6 137.1 136.3 134.6 133.5 132.0 131.0 129.9 129.0 128.3 128.1 127.8 127.7 128.8 129.7 131.5 133.3
135.6 138.5 141.9 145.1 148.1 151.1 154.5 157.0 159.6 161.9 163.3* 164.3 165.0 164.6 164.9 163.3 161.8 159.6 157.1 154.3 151.1 148.1 145.0 142.2 138.4 136.1 133.3 131.5 129.5 128.4 127.6 127.6 128.0 128.6 129.3 130.9 132.6 134.0 135.6 137.6 139.9 142.1 143.9 145.9 147.1 148.4 149.6 150.7 150.8 151.1 150.9 150.0 149.3 148.5 146.6 145.4 143.3 141.1 139.0 136.7 135.3 133.5 132.2 130.2 129.0 128.1 127.8 127.3 127.7 128.8 129.6 131.7 134.6 137.0 140.3 143.5 147.0 150.0 153.2 156.6 159.5 161.9 163.8 165.2* 166.2 166.3 166.5 165.8 164.4 162.6 160.4 157.6 154.9 151.0 147.9 144.4 140.9 138.0 135.1 132.8
130.7 128.9 128.2 127.1 127.4 127.8 128.0 128.8 130.1 130.6 131.8 133.1 134.5 135.8 137.3 138.5 139.9 140.6 141.6 142.1 142.8 143.1 142.7 142.6 142.4 141.9 140.9 139.9 139.0 137.2 136.2 134.8 133.3 132.3 131.1 129.6 128.8 128.1 127.9 127.3 126.8 128.0 128.7 130.1 131.8 134.7 137.0 140.2 143.2 146.5 149.6 152.8 155.6 158.3 160.2 161.9 163.1* 163.9 164.4 164.6 163.2 162.2 160.1 157.9 154.9 152.2 149.0 145.9 143.0 139.6 136.3 134.2 132.1 129.9 128.7 127.6 127.6 127.1 127.7 128.6 129.5 130.9 132.9 134.5 136.3 138.2 140.4 142.2 144.2 146.5 147.6 148.9 149.2 150.2 151.0 150.5 150.1 149.1 148.2 147.1
145.5 143.6 142.2 139.3 138.0 135.8 133.9 132.2 130.4 129.5 128.4 127.6 127.1 126.9 127.8 128.8 130.1 132.6 134.9 138.1 141.2 144.5 147.7 151.2 154.1 157.1 159.7 162.6 163.8* 165.5* 166.2 166.1 165.5 164.5 163.3 161.5 158.9 156.3 153.1 149.7 145.9 142.7 140.1 136.5 133.8 131.6 129.9 128.2 127.0 127.4 127.0 127.4 127.7 128.6 129.4 130.8 131.8 133.3 134.8 136.1 137.1 138.4 139.8 140.5 141.6 142.2 142.7 142.6 142.3 142.3 141.8 141.1 140.3 139.3 137.6 136.6 135.3 134.2 132.6 131.2 130.3 129.3 128.7 127.5 127.5 127.3 127.0 127.4 128.8 130.3 131.9 134.8 137.3 139.8 143.2 146.6 149.6 152.8 155.6 158.2
160.1 161.9* 163.2* 163.9 164.5 163.2 162.5 161.0 159.4 156.9 154.3 151.3 148.3 145.0 141.9 138.9 136.0 133.2 131.4 129.2 127.9 127.1 126.7 127.0 127.4 128.2 129.4 130.9 132.7 134.1 136.5 137.8 140.2 142.3 144.0 145.6 146.8 148.5 149.7 149.9 149.8 150.0 149.8 149.1 148.1 146.3 145.1 143.5 141.1 139.0 137.6 135.3 133.3 131.8 130.4 128.5 128.0 127.1 126.8 126.8 127.2 128.3 130.2 132.2 134.8 137.5 140.6 144.2 147.2 150.7 153.5 156.3 159.3 161.4 163.3* 164.9* 165.2 165.6 165.2 164.4 162.6 161.1 158.4 155.8 152.6 149.4 146.2 143.1 139.3 136.5 133.8 131.5 129.8 128.2 126.8 126.4 126.5 127.0 127.4 128.0
129.1 130.4 131.4 132.8 133.7 135.0 136.6 137.7 139.0 139.9 141.2 141.4 141.7 142.2 142.4 142.0 141.3 140.7 140.1 138.8 137.9 136.3 134.9 134.0 132.7 131.1 130.2 128.7 128.2 127.6 127.0 126.7 126.5 127.0 127.9 129.3 131.1 134.0 136.6 139.4 142.1 145.5 148.5 151.8 154.6 157.0 159.1 161.3 162.5* 163.1 163.7 163.3 162.4 160.9 159.1 157.0 154.8 151.7 149.1 145.8 142.2 139.6 136.3 133.8 131.5 129.2 128.3 127.1 126.3 126.6 126.8 127.8 128.6 129.7 131.3 133.1 135.2 137.1 139.1 140.7 142.9 144.7 146.2 147.7 148.5 149.0 149.8 149.7 149.4 148.8 147.6 146.4 145.1 143.8 141.7 139.5 137.4 135.7 133.9 132.0
130.3 129.1 128.2 126.9 126.6 126.2 126.8 127.2 128.8 130.9 133.0 135.9 138.6 141.7 145.1 148.8 151.3 154.8 157.4 160.3 162.1 163.7* 164.5 165.0 165.2 164.3 163.1 161.3 159.1 156.8 154.0 150.8 147.3 144.2 141.0 137.5 134.7 132.5 129.7 128.3 127.0 126.3 126.7 126.2 126.6 127.2 128.4 129.0 130.0 131.3 133.0 134.1 135.9 136.8 137.9 139.1 139.8 140.9 141.4 141.4 142.0 141.2 141.1 141.4 140.3 138.7 138.1 136.3 135.7 134.0 132.7 131.3 130.1 129.4 128.5 127.3 126.7 126.1 126.3 126.3 126.7 128.0 129.7 131.7 134.0 136.8 139.5 143.1 146.0 149.0 151.9 154.8 157.4 159.5 161.1* 161.8* 162.6 163.5 162.6 162.0
160.6 0.3 0.5 0.1 0.2 0.0 -0.2 0.2 0.1 0.5 0.5 -0.0 0.1 0.1 -0.4 -0.2 0.0 0.4 -0.1 -0.2 -0.3 0.1 0.0 -0.0 0.2 -0.2 0.2 0.2 0.1 -0.1 0.3 -0.4 -0.0 0.2 -0.4 0.3 -0.1 -0.3 0.1 -0.0 -0.2 -0.0 -0.1 0.2 0.1 0.1 0.2 0.1 -0.1 0.1 0.3 -0.1 0.1 0.2 0.4 -0.0 0.3 -0.2 0.1 -0.2 -0.2 -0.1 -0.1 -0.2 0.0 0.2 0.0 0.1 0.4 0.1 0.2 0.1 -0.1 0.3 0.2 0.0 0.0 -0.4 -0.1 0.1 -0.2 0.1 0.1 0.4 -0.1 -0.3 0.0 0.1 -0.5 -0.1 -0.1 0.2 -0.1 -0.1 0.2 0.1 0.3 -0.1 0.2 0.5
-0.1 -0.1 -0.2 -0.2 0.1 0.1 0.2 -0.1 -0.1 0.0 0.0 -0.0 0.3 0.0 -0.0 0.1 0.1 0.1 -0.2 0.0 0.1 -0.0 0.4 -0.3 0.0 0.2
