0.4 0.4 0.0 -0.2 -0.3 0.0 -0.3 -0.4 0.1 0.0 0.2 -0.3 0.0 -0.0 -0.5 0.2 0.1 0.7 0.1 -0.0 0.4 0.1 0.3 -0.1 0.1 0.3 0.2 0.0 -0.3 0.1 0.0 0.2 0.1 0.3 -0.0 0.1 0.2 -0.3 -0.1 -0.2 0.6 -0.0 0.2 0.2 -0.1 -0.5 0.3 -0.1 0.2 -0.4 -0.1 0.4 0.4 -0.4 -0.4 -0.0 0.2 0.0 0.1 -0.3 0.2 0.3 -0.1 -0.4 -0.2 0.2 -0.5 -0.0 -0.3 -0.0 -0.1 0.0 0.5 0.1 0.4 -0.0 -0.1 0.1 -0.9 -0.0 0.0 -0.4 0.1 -0.2 -0.7 -0.1 -0.3 -0.2 -0.0 0.4 0.0 -0.0 0.1 -0.5 0.4 -0.3 0.1 -0.3 -0.3 -0.1
0.6 0.2 -0.2 -0.1 -0.3 -0.0 -0.2 0.2 -0.4 -0.1 -0.3 -0.2 0.2 0.0 0.2 0.4 0.3 -0.4 0.2 -0.5 -0.0 0.6 -0.1 -0.1 0.1 0.0 0.0 -0.2 0.3 0.3 -0.1 0.1 0.2 0.3 0.1 0.2 -0.1 -0.3 -0.1 0.3 0.3 0.0 -0.2 0.1 0.5 0.4 -0.2 -0.0 -0.4 -0.3 0.1 0.0 0.3 0.4 0.3 0.4 -0.2 -0.3 0.2 0.8 0.1 -0.3 0.1 0.4 -0.3 0.2 -0.2 0.4 0.2 0.1 0.6 -0.1 -0.2 0.6 -0.3 0.7 -0.0 -0.3 -0.0 0.0 0.1 -0.1 0.3 -0.7 -0.2 -0.1 0.5 -0.6 -0.1 -0.3 -0.2 0.2 0.1 0.4 -0.2 0.1 0.4 0.3 -0.1 0.3
-0.3 0.5 0.0 -0.0 0.1 0.3 0.5 -0.0 -0.1 0.2 -0.3 -0.5 0.3 -0.1 0.3 -0.3 -0.9 0.1 0.0 0.5 0.2 0.1 0.2 -0.1 0.0 -0.4 0.2 -0.2 -0.1 0.2 0.3 -0.3 0.6 -0.2 0.3 0.3 0.1 0.1 0.5 0.3 0.1 -0.5 -0.2 0.3 0.1 -0.3 -0.2 -0.1 0.2 0.1 556.5 545.9 536.5 526.3 516.5 507.2 496.7 486.5 476.0 465.3 455.1 444.0 432.6 421.2 410.1 398.5 387.4 376.3 365.5 355.5 345.5 335.9 326.0 318.9 310.9 303.7 297.6 292.5 287.8 283.6 279.9 276.9 274.7 272.5 270.6 269.4 268.4 267.5 267.1 265.0 264.3 262.7 261.2 259.5 257.1 254.0 250.8 247.0 243.5 239.7
234.7 230.2 225.2 220.0 215.0 209.5 204.2 199.2 195.3 190.6 186.7 183.6 180.2 178.5 176.2 174.5 173.8 174.1 173.7 174.7 176.1 177.7 179.5 181.6 183.5 185.7 188.1 189.7 191.0 192.8 192.6 193.6 193.7 193.2 191.8 190.1 188.3 185.5 182.8 178.5 176.0 171.9 168.5 164.6 160.8 156.7 153.5 150.2 147.6 145.1 143.1 142.6 141.4 140.4 141.6 141.7 143.4 145.0 147.1 149.8 152.3 154.8 158.1 161.1 164.2 166.1 168.2 170.4 172.2 172.8* 173.5 174.0 173.4 172.5 170.8 168.8 166.6 164.0 161.0 158.0 154.7 151.3 147.9 144.2 141.1 138.9 136.2 134.2 132.2 131.4 130.7 130.6 131.1 131.8 133.8 136.0 137.7 140.5 143.0 146.5
149.9 152.0 155.3 158.6 160.8 163.0 164.2 166.2 167.4 168.0 167.7 166.8 165.6 163.7 162.0 160.2 157.2 153.8 151.5 147.4 145.0 141.4 138.6 135.9 133.3 131.5 129.5 128.2 127.3 126.9 127.4 128.6 129.7 131.4 133.7 135.3 137.7 139.8 142.9 146.4 148.7 151.1 153.7 155.2 157.4 158.8 159.7 161.3 161.6 161.0 160.5 159.0 157.9 156.2 154.2 151.8 148.8 145.8 142.7 140.0 137.6 135.0 132.5 130.9 128.8 127.3 126.3 125.9 125.5 126.0 127.3 128.4 130.4 133.0 135.1 138.3 140.9 144.4 147.2 149.5 153.3 155.5 157.4 160.0 161.6 162.4 163.3 163.9 163.8 163.0 161.8 160.0 156.9 155.0 152.5 148.8 146.7 143.7 140.1 137.2
134.2 131.9 129.7 127.8 126.0 125.5 124.7 125.1 125.3 125.7 127.2 129.4 131.4 134.2 137.1 139.7 142.3 145.4 149.0 151.3 154.6 156.6 158.8 160.0* 161.5* 161.4 162.5 162.5 161.3 160.2 158.8 156.8 154.2 152.0 148.5 146.3 142.5 139.6 137.3 133.8 131.0 129.2 127.0 125.4 124.4 123.8 123.6 123.9 125.5 126.1 128.3 129.6 132.6 134.7 137.8 141.1 143.7 146.3 149.6 152.4 155.0 156.7 158.6 160.1 160.5 161.4 161.1 161.0 159.8 158.4 155.8 154.3 151.8 148.9 146.1 142.9 140.3 137.4 134.6 131.6 129.8 127.5 125.3 124.2 122.9 123.0 123.4 124.0 124.5 125.4 127.5 129.9 131.8 134.6 137.0 139.9 142.3 144.5 147.3 150.2
151.3 152.7 155.3 155.8 156.2 156.4 155.9 156.0 154.8 153.1 151.5 149.4 147.6 144.7 142.6 139.2 136.6 134.0 131.5 129.3 127.6 125.9 123.8 123.5 122.5 122.7 122.4 122.8 124.4 125.9 127.5 129.9 132.4 135.1 137.4 140.5 143.7 146.6 149.1 151.2 154.3 155.7 157.0 158.9 159.4 159.6 159.2 158.4 156.8 155.6 153.7 151.5 149.0 145.8 143.0 140.2 137.3 134.2 131.2 128.9 127.1 125.0 123.7 121.8 121.5 121.6 121.0 121.9 122.8 125.1 126.6 128.6 131.3 133.9 137.0 139.9 142.7 145.4 148.2 150.6 153.0 154.0 156.2* 157.2* 157.9 158.1 158.0 157.5 156.3 154.8 152.6 150.4 148.1 145.2 142.7 139.7 136.5 133.7 131.4 128.8
127.3 124.9 122.8 121.6 120.7 120.3 120.5 121.1 121.9 123.6 125.3 127.7 129.1 132.2 134.6 137.0 140.3 142.7 145.9 149.2 151.1 153.2 154.7 155.2 156.7 157.0 157.1 156.3 155.1 155.1 153.2 150.9 148.4 146.1 142.9 140.8 137.7 134.7 131.9 129.4 127.0 124.7 123.3 121.7 120.5 119.6 120.0 120.3 120.7 120.9 122.7 124.7 126.3 128.8 130.6 133.4 135.9 137.5 140.6 143.0 145.0 146.9 149.4 150.2 151.5 151.6 151.7 152.0 151.8 150.6 149.8 148.3 146.1 144.2 141.7 139.8 137.5 134.5 131.7 129.2 127.1 125.3 123.0 122.1 120.0 119.5 119.4 119.4 119.0 120.1 121.7 122.7 123.6 126.4 129.4 130.9 134.2 136.1 139.9 141.9
144.9 147.4 148.4 150.7 152.7 153.3 154.5 154.5 155.1 154.1 153.0 152.2 150.7 148.3 146.2 143.7 140.8 137.8 135.6 132.5 129.6 127.7 125.2 123.1 121.1 119.8 119.0 118.3 117.7 117.9 118.9 119.9 121.4 122.6 125.2 127.7 130.0 132.4 135.3 137.4 140.3 143.6 144.9 147.2 149.7 150.9 152.2* 152.8 154.1 153.5 153.2 152.0 151.6 149.9 148.2 146.3 143.5 140.6 138.0 135.5 133.2 129.7 127.5 125.1 123.2 120.9 119.7 118.6 117.6 117.1 117.4 117.8 118.8 119.2 121.5 122.9 -0.3 -0.2 -0.4 -0.1 0.3 -0.7 -0.4 0.2 -0.1 0.2 -0.4 -0.0 -0.8 -0.3 0.2 0.4 0.5 -0.0 -0.3 -0.1 -0.6 0.4 0.4 -0.3
0.5 -0.4 0.2 -0.2 -0.5 0.1 -0.3 0.4 -0.3 0.0 -0.1 0.0 -0.2 0.2 0.2 0.0 -0.0 0.6 -0.2 -0.1 0.2 -0.0 -0.5 -0.0 -0.1 -0.3 0.1 -0.3 -0.1 -0.3 0.5 -0.1 0.1 0.1 0.2 -0.0 0.2 0.0 -0.7 0.1 -0.4 0.3 0.1 -0.1 -0.8 -0.6 -0.4 -0.1 -0.4 0.6 0.1 -0.0 -0.3 -0.1 -0.1 -0.1 -0.0 0.2 -0.5 0.1 0.3 -0.4 -0.1 -0.1 -0.3 0.3 -0.1 0.3 0.1 -0.1 0.1 -0.1 -0.5 0.4 0.1 0.3 -0.5 0.3 0.2 -0.0 -0.6 0.0 -0.2 -0.1 0.0 -0.3 -0.0 0.0 0.4 -0.0 0.7 -0.4 -0.0 0.4 -0.5 0.2 0.1 -0.2 -0.1 0.5
-0.1 0.1 0.1 0.4 -0.6 -0.4 -0.4 -0.1 0.2 0.2 -0.1 0.5 -0.0 0.2 -0.2 0.2 -0.2 0.3 0.3 0.6 -0.1 -0.3 0.2 0.1 -0.2 -0.4 0.2 -0.6 -0.1 0.3 -0.1 0.1 0.1 0.2 0.3 0.2 -0.1 -0.4 -0.1 -0.2 0.1 0.4 0.2 -0.2 0.1 0.0 -0.1 0.4 0.2 0.1 -0.4 -0.8 -0.2 0.3 -0.1 -0.0 -0.1 0.1 -0.0 0.5 -0.0 -0.1 0.4 0.2 0.2 0.2 -0.0 0.1 0.2 0.0 -0.6 0.4 -0.1 -0.2 -0.1 -0.2 -0.3 -0.0 0.3 -0.1 0.1 -0.4 0.2 -0.3 0.2 -0.2 -0.2 -0.4 -0.4 -0.1 -0.3 -0.1 0.3 -0.3 -0.1 -0.0 -0.2 -0.0 0.1 0.3
-0.2 -0.1 -0.0 0.4 -0.3 0.1 0.2 0.2 -0.2 -0.3 -0.6 -0.2 -0.1 -0.4 0.3 0.0 -0.1 -0.2 0.1 -0.1 0.2 -0.1 0.3 -0.5 -0.3
