-0.3 0.1 -0.2 -0.1 0.1 -0.1 0.2 -0.0 0.3 0.2 0.1 0.5 -0.1 -0.1 0.2 -0.0 0.0 -0.0 -0.1 0.3 -0.0 0.2 0.2 0.2 0.1 -0.1 -0.1 -0.2 -0.2 -0.6 -0.2 -0.0 -0.3 0.0 0.6 -0.0 -0.0 0.1 0.1 -0.0 -0.0 -0.1 -0.3 -0.0 0.2 -0.1 -0.3 0.2 -0.1 -0.0 -0.1 0.1 0.0 -0.3 0.2 0.1 0.1 -0.4 -0.0 -0.3 -0.5 0.0 -0.2 0.0 -0.1 0.2 -0.1 0.1 -0.3 0.3 0.1 0.1 0.0 0.1 0.4 -0.0 0.0 -0.0 -0.2 -0.3 0.1 0.1 -0.2 -0.0 -0.2 0.1 0.1 -0.3 0.3 -0.3 0.1 0.3 0.0 0.3 -0.3 0.3 -0.2 0.1 -0.1 0.2
-0.1 -0.1 0.2 -0.1 0.0 0.4 0.3 0.1 -0.3 0.3 0.4 0.2 -0.2 -0.2 -0.2 0.1 -0.1 -0.1 0.2 -0.1 0.0 -0.3 0.1 0.2 0.1 0.0 0.5 0.2 -0.2 0.0 -0.0 -0.1 0.1 0.1 0.1 0.1 0.0 0.2 -0.2 0.4 -0.4 -0.1 -0.2 -0.1 0.1 -0.0 0.4 -0.1 0.1 0.0 -0.1 0.1 -0.1 -0.1 -0.0 -0.2 -0.1 0.1 -0.1 -0.1 -0.1 0.0 -0.2 -0.2 -0.3 0.1 -0.0 -0.1 -0.2 -0.1 -0.2 -0.1 0.2 -0.3 -0.0 -0.1 -0.1 0.1 0.2 -0.1 0.3 0.1 0.2 0.0 0.1 0.1 -0.1 -0.5 -0.0 0.1 0.5 -0.0 0.2 -0.3 0.0 0.1 0.1 0.2 0.3 0.1
0.6 0.1 -0.0 -0.3 -0.3 0.2 0.2 -0.2 -0.3 0.1 0.0 -0.1 -0.1 -0.1 -0.1 -0.0 0.1 -0.2 -0.2 -0.2 -0.2 0.1 0.1 -0.2 -0.2 0.0 0.1 0.5 0.2 -0.4 -0.0 0.3 0.2 -0.2 0.2 -0.1 0.1 -0.2 -0.0 -0.1 0.2 0.1 0.0 -0.2 -0.0 -0.1 0.2 -0.0 -0.1 -0.1 -0.1 -0.1 0.1 -0.1 -0.2 -0.2 0.3 -0.3 0.2 -0.2 0.1 0.1 -0.1 0.1 0.1 0.0 0.1 0.2 -0.2 0.4 0.2 -0.2 -0.3 0.5 -0.5 0.2 -0.0 0.2 -0.0 -0.2 -0.5 -0.3 0.1 -0.1 -0.2 -0.2 0.1 0.3 -0.1 -0.2 0.1 -0.0 0.0 -0.0 -0.1 -0.0 -0.1 0.1 0.4 0.3
530.4 516.9 504.6 492.3 481.1 470.5 460.5 450.9 442.1 433.9 425.4 417.5 410.2 402.8 395.9 388.7 381.3 374.3 368.0 360.6 353.1 345.8 339.1 331.3 323.7 316.8 309.2 302.5 295.1 288.6 282.0 276.2 270.1 264.9 259.6 254.5 250.4 247.0 243.7 241.2 239.9 238.8 238.3 238.2 238.6 238.8 239.7 239.4 240.0 240.2 239.7 239.1* 237.9 235.8 233.8 230.7 227.3 224.0 220.0 215.0 210.2 205.4 200.2 195.0 190.2 185.3 181.0 177.5 173.7 170.6 168.9 167.6 166.5 166.1 166.5 168.1 169.8 171.5 174.3 176.1 179.3 182.0 184.6 186.5 188.2 189.6 191.0 191.3 190.9 189.9 188.9 186.7 183.8 180.7 177.2 173.6 169.4 165.2 161.3 157.2
153.6 150.1 147.3 144.8 143.1 141.6 141.6 141.6 142.3 143.6 146.0 148.1 150.8 154.3 157.6 160.6 163.8 167.1 169.7 172.3 173.8 175.1* 176.3 176.5 175.9 174.6 172.7 170.4 167.4 164.6 160.7 157.1 153.1 149.5 146.4 142.8 140.0 137.4 135.8 134.6 134.0 133.1 133.6 134.2 134.5 135.8 136.9 138.4 139.8 141.3 143.2 144.3 145.6 146.9 147.7 148.7 149.4 149.6 149.2 149.3 149.2 147.9 146.6 145.7 144.1 142.4 141.0 139.2 137.5 136.0 134.6 133.4 132.8 131.8 130.9 130.7 130.9 131.5 133.1 134.8 137.4 139.9 142.7 146.1 149.8 152.5 156.0 159.3 161.7 163.8 166.0* 167.5* 167.7 167.8 167.6 166.7 164.5 162.4 159.5 156.9
153.9 150.6 147.2 143.6 140.3 137.2 134.8 132.4 131.6 130.2 129.5 130.1 131.2 132.6 134.3 137.3 140.1 143.4 147.0 150.8 153.5 157.1 160.7 163.4 165.2 167.2 168.4 169.1 169.2 169.1 167.3 166.0 163.1 160.3 157.0 153.4 150.0 146.2 143.2 139.9 136.9 134.5 132.2 130.4 129.6 129.3 130.0 130.8 132.6 134.7 137.4 139.8 143.5 147.4 150.4 153.9 157.7 160.8 163.4 165.6 167.5* 168.7 169.1 169.3 168.1 167.1 165.2 162.5 159.9 156.8 153.1 149.3 146.1 142.6 139.4 136.3 133.6 131.6 130.4 129.6 129.4 129.5 129.7 130.6 132.1 133.2 134.0 136.2 137.6 138.8 140.5 142.4 143.5 144.6 145.8 146.5 146.8 147.0 146.9 147.1
146.2 145.3 143.8 142.7 141.5 139.8 137.6 136.7 135.0 133.5 132.4 130.9 130.3 130.0 128.9 129.3 129.8 130.5 132.5 134.1 137.6 140.2 143.0 146.2 150.0 153.0 156.5 159.1 161.8 164.0 165.5* 166.1 166.8 166.9 166.0 164.7 162.6 160.3 157.4 154.4 150.9 147.7 144.5 140.8 138.1 135.3 132.9 131.2 129.7 129.6 129.1 129.6 130.8 132.7 135.1 137.7 140.6 143.9 147.4 151.0 154.7 157.7 160.5 163.0 165.6 167.3 168.2 169.1 168.4 167.5 166.0 164.1 161.5 158.8 155.5 152.4 148.3 144.9 141.6 138.4 135.4 133.0 131.0 130.0 129.3 128.9 129.7 130.8 132.4 134.5 137.7 141.0 144.0 147.4 151.0 154.7 157.9 160.7 163.4 165.7
167.3* 168.2 168.0 168.8 167.5 166.3 163.8 161.7 158.3 155.4 151.6 148.0 144.7 141.4 138.2 135.6 132.9 131.9 129.7 129.2 129.1 129.4 129.6 130.5 131.7 132.6 134.4 135.7 137.2 138.8 140.2 142.3 143.4 144.4 145.3 145.9 146.6 147.0 146.5 146.2 145.6 144.5 143.6 142.2 140.9 139.1 137.3 135.7 134.5 132.9 131.4 130.8 129.9 129.1 129.1 128.8 129.5 130.5 132.1 134.1 136.8 140.0 142.6 146.6 149.9 153.2 156.3 158.9 161.6 163.5 165.1* 165.6 166.3 166.3 165.9 163.7 162.2 160.0 156.9 153.9 150.3 147.1 144.0 140.4 137.6 134.9 132.9 130.8 129.4 128.7 128.8 129.5 130.4 132.5 134.2 137.0 140.2 143.5 147.2 150.4
154.5 157.2 160.4 162.8 164.6 166.6 167.9 168.4 168.0 167.1 165.9 163.9 161.4 158.7 155.2 152.0 148.1 144.9 141.4 138.3 135.5 132.7 131.1 129.4 129.1 128.4 128.9 130.2 131.8 134.4 137.1 140.0 143.1 146.6 150.2 153.9 157.0 160.2 162.3 165.4 166.4* 167.6 168.4 167.8 166.9 165.8 164.3 161.4 158.2 155.6 151.9 148.7 144.9 141.3 138.3 135.7 133.2 131.0 129.3 128.9 128.5 128.6 129.4 130.0 130.7 132.2 133.7 135.0 136.7 138.2 139.7 141.5 142.5 144.1 144.9 145.6 146.2 146.5 146.1 145.9 145.4 144.6 143.7 142.0 140.9 139.6 137.8 136.3 134.5 132.9 131.9 130.6 129.7 129.0 128.3 128.3 128.7 129.8 131.3 133.1
135.9 139.0 141.7 145.0 148.4 151.6 154.8 157.6 160.1 162.6 164.2* 165.2 165.8 166.0 165.0 164.1 162.5 160.5 157.3 154.3 151.5 148.0 144.8 141.3 138.7 135.5 132.9 131.1 129.3 128.8 128.4 128.9 129.5 130.9 133.1 135.5 138.4 142.0 145.1 148.8 152.2 155.6 158.8 161.3 163.8 165.9 167.0 167.7 167.7 167.5 165.8 164.2 162.0 159.2 156.2 153.0 149.2 145.5 142.7 139.1 135.9 133.8 131.7 129.9 128.6 128.5 128.2 129.1 130.4 132.3 135.1 138.0 141.0 144.5 148.4 151.4 154.8 158.2 160.8 163.5 165.4 166.5 167.7 167.6 167.1 166.1 164.3 162.4 159.7 156.8 153.6 149.9 146.5 142.8 139.7 136.5 134.2 131.6 130.2 128.6
127.6 128.2 128.4 128.8 130.0 130.9 132.3 133.7 134.7 137.0 138.4 139.7 141.2 142.5 143.8 144.5 145.4 145.8 146.0 145.2 145.3 144.3 143.4 142.2 141.0 139.5 138.2 136.9 134.8 133.3 131.8 131.0 130.1 128.7 128.5 127.9 128.0 128.8 129.6 131.5 133.5 136.3 139.3 142.3 145.6 148.8 152.1 155.3 158.2 160.9 162.4 164.4* 165.2 165.4 165.2 164.2 163.1 161.1 158.7 156.0 153.5 149.7 146.5 143.6 140.3 137.2 134.2 132.6 130.4 129.0 128.0 127.8 128.2 129.3 131.3 133.1 136.2 139.0 141.8 145.4 148.6 152.0 155.6 158.9 161.8 163.5 165.2 166.8 167.4 167.3 166.6 164.8 163.6 161.0 158.4 155.4 151.9 148.4 145.2 141.8
138.4 135.6 132.9 131.2 129.0 128.5 128.0 127.8 129.3 130.5 132.3 135.1 137.8 141.2 144.6 147.8 151.1 154.7 157.9 160.4 163.3 165.1* 166.4* 166.9 167.4 166.7 165.4 163.9 161.6 159.0 156.4 152.7 149.3 145.9 142.3 139.3 136.4 133.5 131.0 129.4 128.3 127.7 127.9 128.3 128.5 129.6 130.6 131.7 133.3 135.2 136.3 138.2 139.4 140.7 142.7 143.3 144.0 145.1 145.1 145.8 145.3 145.1 144.0 143.5 142.4 140.5 139.4 137.7 136.1 134.7 133.3 131.7 130.6 129.6 128.7 128.5 128.2 127.4 128.2 129.4 130.6 132.9 135.6 138.4 141.2 144.5 147.9 151.5 154.4 157.3 159.7 161.9 163.6* 164.5 165.3 164.7 164.1 162.8 161.5 159.0
156.3 153.2 150.3 146.8 143.2 140.1 137.1 134.7 132.0 130.3 128.9 127.9 127.2 127.8 128.8 130.3 132.1 134.7 137.7 141.0 144.2 147.6 151.0 154.6 157.6 160.5 163.1 164.9 166.0 166.4 166.6 166.4 165.1 163.6 160.8 158.7 155.6 152.0 149.0 145.5 142.2 138.8 135.7 133.2 131.1 129.2 128.0 127.6 127.4 128.4 129.5 131.4 133.7 136.8 139.8 143.0 146.4 149.6 153.2 156.3 159.3 162.0 163.8 165.3* 166.1 166.8 166.8 165.8 164.1 162.2 159.7 156.8 153.4 150.3 146.8 143.3 139.6 136.5 134.3 132.0 129.6 128.5 127.5 127.4 127.6 128.4 128.4 129.7 131.1 132.5 133.9 135.4 137.0 138.4 139.8 141.5 142.4 143.6 144.2 144.8
145.3 144.7 144.5 144.2 142.9 142.6 141.0 139.6 138.1 136.3 135.3 134.0 131.8 130.6 129.8 128.5 127.6 127.8 127.4 127.3 128.6 129.6 131.6 133.7 136.6 139.6 142.8 145.6 149.0 152.4 155.1 157.5 160.5 162.3 163.1* 164.0 164.4 164.0 163.3 161.6 160.1 156.8 154.9 151.5 148.3 145.1 141.5 138.4 135.5 133.2 131.4 129.0 127.8 127.5 127.5 127.8 129.3 130.6 133.0 135.5 139.0 141.4 145.3 148.6 152.1 155.1 158.5 160.9 163.0 164.9 165.6 166.6 166.0 165.5 164.0 162.2 160.2 156.9 154.4 150.6 147.7 144.1 140.8 137.4 134.5 132.2 130.1 128.5 127.2 126.9 127.4 128.5 129.9 131.6 134.2 137.2 139.9 143.4 147.1 150.4
153.7 156.9 159.6 162.1 164.0* 165.1* 166.3 166.2 166.0 164.9 163.4 161.1 158.8 155.6 152.3 148.9 145.5 142.0 138.8 135.5 133.1 131.1 129.1 127.7 126.9 127.0 127.4 127.9 128.9 129.8 131.1 132.4 133.3 135.5 136.9 138.5 139.8 140.9 142.4 143.2 144.3 144.2 144.8 144.8 143.8 143.5 142.8 141.8 140.4 139.1 137.4 135.9 134.4 133.2 131.5 130.4 129.5 128.0 127.8 127.2 127.3 127.1 128.2 129.3 131.2 133.6 136.4 139.3 142.8 145.7 148.8 151.9 155.1 157.8 160.2 161.8 163.0* 164.3 163.9 163.7 162.6 161.4 159.2 156.8 153.8 151.0 147.8 144.6 141.1 138.2 135.0 132.6 130.4 128.7 127.4 127.1 126.9 127.3 128.7 130.2
132.4 135.4 137.9 141.3 144.6 147.9 151.6 154.8 157.9 160.3 162.5 164.1 165.0 165.8 165.9 164.9 163.6 162.1 159.9 157.2 154.2 150.8 147.0 144.0 140.1 137.6 134.6 132.0 129.6 128.1 127.3 126.6 127.0 127.7 129.0 131.0 133.5 136.2 139.3 142.4 145.5 149.3 152.7 155.5 158.5 161.0 163.1 164.4* 165.5 166.0 165.7 164.7 163.0 160.8 158.6 155.6 152.5 149.6 146.1 142.1 139.2 135.5 133.1 130.8 128.7 127.4 127.3 126.3 127.2 127.4 128.3 129.0 130.2 131.8 133.0 134.9 136.3 137.5 138.8 140.1 141.5 142.7 143.3 143.8 144.1 144.1 144.6 143.3 142.8 141.9 140.5 139.4 138.1 136.2 134.3 133.0 131.8 130.2 129.3 128.3
127.5 126.8 126.2 126.5 127.5 128.5 130.2 132.4 134.8 137.8 141.2 144.0 147.4 150.2 153.6 156.1 158.7 160.6 162.1* 163.1 163.3 163.6 162.8 161.3 159.3 157.3 155.0 151.6 148.6 145.4 142.3 139.2 136.5 133.6 131.2 129.4 127.6 126.9 126.6 126.7 127.3 129.1 130.8 133.4 136.5 139.4 142.5 146.0 149.7 152.4 156.0 158.6 161.0 163.1 164.3 165.4 165.0 165.0 163.9 162.8 160.5 158.0 155.2 152.3 148.2 144.9 142.1 138.4 135.1 132.8 130.2 128.7 127.5 126.6 126.2 126.8 127.9 129.7 132.0 134.1 137.4 140.5 143.7 147.2 150.5 153.5 156.6 159.2 161.7 162.9* 164.7 165.1 165.3 164.4 163.7 161.7 159.9 157.4 154.3 151.2
147.5 144.0 140.2 137.5 134.7 131.7 129.7 128.2 127.3 126.3 126.3 126.6 127.4 127.9 128.7 130.3 131.6 133.0 134.4 136.0 137.8 138.9 140.2 141.2 142.5 143.0 143.7 143.8 143.7 143.4 142.8 142.0 140.8 139.8 138.4 136.8 135.5 133.9 132.4 130.7 129.5 128.5 127.5 127.1 126.4 126.3 126.2 127.1 128.5 130.3 132.5 135.4 137.7 141.1 144.1 147.7 150.8 153.6 156.5 158.9 160.5 161.8* 162.7 163.2 162.9 162.3 160.7 158.6 156.1 153.7 150.5 147.3 144.3 141.1 137.7 135.3 132.3 129.9 128.7 126.8 126.4 126.2 126.4 127.4 129.2 131.1 133.5 136.3 139.5 142.7 146.5 149.6 153.1 155.8 158.1 161.0 162.8 164.1 164.4 164.9
164.4 -0.0 -0.0 0.6 -0.1 -0.1 -0.4 -0.0 0.3 0.0 -0.4 -0.1 -0.2 -0.0 0.2 0.2 -0.1 -0.1 0.2 -0.2 -0.1 0.1 0.1 -0.1 0.2 0.4 -0.3 0.4 0.0 0.2 0.1 0.3 -0.2 -0.1 -0.0 -0.0 -0.2 0.3 -0.2 -0.0 -0.2 -0.2 0.0 0.1 0.2 -0.0 0.6 0.1 -0.1 0.2 -0.1 -0.1 0.1 0.1 0.1 0.3 -0.4 -0.1 -0.0 0.1 -0.1 0.2 -0.2 0.2 -0.2 -0.0 0.0 0.1 0.1 0.1 0.1 0.0 -0.6 -0.4 0.2 0.2 -0.2 0.1 0.2 0.2 -0.4 -0.1 -0.0 -0.0 0.2 0.1 -0.2 -0.1 0.1 -0.4 0.2 -0.0 0.0 -0.6 -0.1 0.1 0.2 0.1 0.1 0.3
0.3 -0.2 -0.1 -0.2 -0.1 0.0 0.2 0.2 0.1 -0.1 0.1 -0.3 -0.0 -0.4 -0.2 0.1 0.3 0.1 0.0 0.1 0.2 0.2 0.3 -0.1 -0.2 0.4
