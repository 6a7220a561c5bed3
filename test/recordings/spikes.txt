-0.6 -0.6 0.3 -1.1 -0.1 -1.1 0.6 0.1 0.7 -0.3 0.2 -0.1 -0.4 0.1 -0.6 -0.2 0.3 0.0 -0.2 1.1 0.0 -0.3 0.1 -0.3 -0.2 -0.2 1.0 0.0 0.1 0.3 1.0 -0.1 -0.3 1.2 -0.7 -0.2 0.3 1.1 -0.5 -1.2 0.3 -0.3 -0.2 0.2 0.1 0.1 -0.2 0.6 0.8 0.0 -0.2 0.4 0.2 -0.5 -0.2 0.5 -0.0 -0.2 0.1 -0.0 -0.0 -1.0 0.9 0.1 -0.4 0.5 0.2 0.0 0.5 1.1 0.3 0.8 1.1 -0.5 -0.3 0.4 -0.9 -0.1 0.6 0.5 0.3 -0.9 1.2 0.3 0.4 0.2 -0.9 -0.7 -0.6 1.0 -0.4 -0.1 -0.1 0.3 0.3 0.1 -0.6 -1.6 0.1 0.1 0.6 -0.1 -0.3 0.2 -0.8
-0.5 -0.5 0.1 1.0 0.4 0.6 0.1 0.1 -0.2 -0.1 -1.2 -0.6 -0.6 0.4 0.3 0.6 0.8 -0.2 0.5 1.0 -0.0 0.5 -0.1 -0.8 0.1 -0.4 0.1 -0.2 0.2 -1.1 1.0 0.7 -0.2 -0.5 0.0 0.3 0.2 0.2 -1.0 -0.6 0.7 0.1 -0.8 -0.4 -0.7 -0.5 0.6 -0.1 0.6 0.1 -0.8 -0.3 1.2 -0.4 -0.5 0.6 0.0 -0.0 0.7 -0.9 0.2 -0.5 -0.7 -0.4 0.6 -0.1 -0.9 -0.6 0.8 0.5 -0.6 1.2 -0.2 -0.6 -0.1 0.5 0.8 0.5 -0.2 -0.3 -0.7 -0.0 -0.3 0.1 -0.6 -0.3 -0.5 -0.6 -0.6 -0.5 -0.6 0.3 0.1 -0.7 0.3 0.1 0.7 -0.1 -0.1 -0.4 0.1 0.3 0.1 -0.1 0.3
0.0 0.1 -0.5 0.1 -0.5 -0.4 0.1 1.1 0.5 0.0 -0.1 0.5 0.7 0.6 -0.1 0.1 -0.2 -0.1 -0.4 -0.1 -1.1 -0.6 0.2 -0.5 0.3 -0.7 -0.2 0.2 -0.5 -0.4 547.0 531.3 517.7 504.4 491.5 478.4 465.9 452.9 439.3 426.3 412.9 400.0 387.8 376.2 363.9 352.7 341.7 330.7 322.1 311.8 303.6 296.3 290.7 284.8 280.3 277.6 275.6 273.2 271.9 271.6 270.7 269.8 267.9 266.9 264.9 261.2 259.4 254.7 249.8 245.7 238.7 231.8 225.4 218.8 212.1 204.9 198.2 192.5 187.2 182.8 179.8 177.0 175.6 174.5 174.6 175.9 177.5 180.4 181.8 185.1 187.6 189.4 192.6 194.0 193.8 195.4 195.1 192.9 192.0 188.3 184.1 180.9 175.8 170.5 165.2
161.6 156.5 153.0 149.3 145.9 143.8 143.7 143.3 143.3 144.1 145.8 148.8 153.1 156.0 159.3 162.4 166.6 169.2 172.3 inf* 176.0 176.0 175.3 174.4 173.1 169.6 165.4 163.0 158.2 155.5 149.2 145.3 141.4 138.5 135.4 133.1 131.9 132.5 132.7 133.5 136.1 137.1 139.2 140.6 143.3 145.4 147.6 150.2 151.8 153.1 154.0 153.6 154.0 154.0 152.7 151.0 149.7 146.9 144.7 143.0 139.8 138.3 135.6 133.7 132.3 129.4 129.7 128.9 129.8 131.3 134.1 136.2 140.4 143.0 147.2 151.3 155.6 158.8 161.7 164.6 166.0 168.6 168.7 168.1 166.8 164.3 161.7 159.1 154.5 150.5 147.6 143.6 139.2 135.9 132.9 131.3 128.9 128.5 128.9 130.4 131.4 134.1 136.9 140.4 144.2
148.6 153.0 156.0 159.5 162.6 165.2 167.0 166.8 167.6 166.0 165.2 161.9 158.9 155.6 152.0 147.5 144.1 140.2 136.6 133.6 131.4 128.8 128.1 127.9 127.5 130.2 131.8 134.6 138.1 142.1 146.2 150.3 153.6 158.0 161.0 163.2 inf* 167.0 167.2 166.9 165.3 163.8 161.7 157.5 152.9 150.6 145.4 141.0 136.8 134.8 132.3 130.1 128.0 128.3 127.6 127.9 129.3 130.8 132.6 134.9 135.9 140.1 141.5 144.3 145.7 147.9 149.2 149.4 150.9 151.1 149.7 148.3 147.7 145.8 144.3 141.9 140.4 137.5 134.7 132.7 129.3 128.7 127.6 127.3 127.3 127.7 129.4 130.6 133.7 136.7 140.4 144.5 148.2 152.3 155.9 159.7 161.9 164.2 166.7 166.3 166.1 165.3 162.5 160.9 157.8
154.2 150.6 146.5 142.8 138.1 135.1 131.7 130.2 128.0 126.3 126.9 127.1 129.5 131.1 133.0 137.2 141.6 145.2 148.6 153.1 156.7 160.2 162.6 164.2 164.8 165.8 165.3 164.0 162.3 158.8 156.6 152.7 149.0 144.8 140.8 137.4 134.3 130.9 129.0 126.9 126.8 126.6 126.8 129.7 131.0 134.4 137.1 140.6 145.7 148.6 152.0 156.4 158.8 162.0 inf* 164.7 165.3 164.9 163.4 161.2 159.3 155.3 151.9 147.9 143.3 140.2 136.4 133.4 130.7 129.0 125.9 125.9 126.0 126.4 128.0 129.2 131.1 132.3 134.8 137.6 139.8 141.9 144.2 145.9 147.0 149.3 148.8 149.5 149.1 148.5 146.5 144.6 143.4 141.1 137.5 135.0 133.7 131.6 129.8 128.5 126.5 127.5 126.3 126.7 127.1
127.7 131.2 133.8 137.7 141.1 145.4 148.5 152.5 156.1 158.6 161.2 163.4 165.0 164.2 164.1 161.7 160.0 157.7 154.6 150.2 147.2 143.1 139.8 136.0 132.6 129.4 127.7 125.7 125.1 124.7 125.9 127.6 130.6 133.6 136.2 140.5 144.6 148.7 152.0 155.5 158.2 161.3 161.8 163.7 162.7 164.2 162.5 159.0 157.1 153.6 149.8 146.7 142.6 139.7 135.3 131.8 129.5 127.6 126.3 125.4 124.5 125.7 127.6 129.5 133.1 135.9 139.6 143.3 147.3 150.3 155.5 157.2 159.7 inf* 163.0 162.7 163.2 162.4 160.3 157.3 155.1 150.9 147.2 143.4 139.3 136.1 132.0 128.8 128.0 125.5 124.8 125.0 125.0 125.5 127.2 128.4 131.1 132.7 135.1 137.9 139.0 141.1 144.1 145.9 146.5
146.9 148.2 147.7 147.4 145.0 144.4 142.2 140.2 138.8 136.6 133.7 131.6 130.3 128.2 126.3 125.6 124.7 123.8 124.6 126.2 128.3 129.9 133.1 136.6 139.9 145.0 148.4 152.4 154.0 157.4 160.9 160.9 161.5 162.6 162.5 160.6 157.7 155.8 152.5 148.9 145.2 141.6 138.0 134.6 131.3 128.1 125.2 125.0 123.4 125.4 124.6 125.9 128.1 132.1 135.3 139.1 142.6 145.9 150.3 153.0 155.6 159.2 160.8 161.2 161.9 162.2 161.0 158.2 156.9 152.1 150.0 146.5 142.4 138.8 134.3 131.7 129.2 126.2 125.0 123.9 122.7 124.0 125.9 126.8 130.1 133.3 136.0 140.2 144.5 148.1 150.8 155.0 157.3 159.4 inf* 161.9 161.7 161.3 159.7 157.8 154.5 150.5 148.6 144.5 140.6
136.6 133.1 130.1 127.0 125.8 124.1 123.0 123.7 123.9 125.0 126.6 129.3 129.4 132.2 134.6 136.7 139.4 140.5 142.3 143.9 144.4 146.3 145.4 146.1 145.8 143.8 142.7 140.9 139.9 137.0 133.8 132.9 130.7 127.2 125.1 126.3 124.0 122.2 123.6 124.2 123.4 127.0 129.2 131.7 134.7 138.8 142.0 146.1 149.5 152.6 155.9 158.4 160.0 160.7 161.6 159.6 159.0 157.1 155.1 150.4 147.9 144.4 140.9 138.2 133.7 130.3 127.8 125.9 123.7 123.8 122.2 124.0 125.0 127.1 129.9 132.1 135.8 139.3 142.6 146.2 149.6 153.6 154.7 157.3 159.4 160.8 160.2 160.2 158.1 155.8 152.7 150.5 147.9 143.4 139.1 136.3 131.8 128.8 127.3 124.9 123.7 122.6 122.4 123.3 124.4
127.2 128.6 131.4 135.3 139.8 142.8 145.5 151.5 152.7 155.6 inf* 159.3 159.7 158.9 159.2 157.0 155.3 153.1 149.4 145.3 142.2 139.1 135.5 131.1 128.8 126.3 124.7 123.0 122.2 122.0 122.8 123.8 124.6 126.1 129.0 130.2 132.0 134.9 136.1 138.2 140.9 142.0 143.6 144.4 144.0 144.5 143.6 143.0 141.8 140.0 137.5 136.3 133.9 132.0 129.0 127.6 125.6 124.0 122.8 122.0 121.1 121.6 122.4 124.3 126.0 129.4 132.1 135.3 138.9 141.7 146.2 150.0 151.8 155.5 157.2 158.3 158.7 158.8 157.7 156.6 154.6 151.9 148.2 145.9 141.5 138.4 134.9 131.1 129.4 125.7 123.8 122.1 121.6 120.8 122.5 123.3 125.3 128.5 131.5 134.2 137.5 140.6 144.7 148.8 151.9
153.5 156.2 158.1 158.0 158.1 157.3 156.6 153.5 151.8 149.1 145.5 142.5 138.7 134.5 130.9 127.8 125.9 123.5 122.1 120.7 121.6 122.0 123.2 124.2 128.4 130.5 132.8 137.3 140.4 143.6 147.0 150.8 153.3 155.5 inf* 157.3 158.1 157.4 156.2 154.8 152.9 148.9 146.5 142.1 139.3 135.6 131.9 128.8 125.6 123.5 122.5 121.4 121.8 120.4 121.3 122.6 123.9 125.3 127.2 129.4 132.2 133.7 135.4 137.9 138.1 140.4 141.5 142.6 141.6 142.5 141.5 141.5 140.1 137.8 136.4 133.6 132.1 130.0 128.3 125.6 123.0 123.0 120.9 120.4 120.2 121.3 121.2 123.3 124.8 126.7 130.6 133.9 136.9 140.0 145.6 148.5 150.7 153.2 155.4 156.6 156.3 156.3 156.8 155.7 153.6
151.0 147.6 144.9 141.6 137.6 134.4 131.0 127.0 125.3 122.2 120.6 121.0 119.2 120.4 122.0 123.6 125.5 128.0 131.9 135.3 138.6 141.6 144.8 148.6 151.3 154.0 155.1 156.7 156.1 155.5 155.8 153.5 151.1 148.7 145.1 142.2 138.1 135.4 131.5 128.6 125.7 123.6 120.7 120.3 119.5 119.2 120.4 122.2 124.2 127.4 129.3 132.7 137.1 139.4 142.7 146.2 149.0 151.8 153.9 inf* 155.5 156.1 155.0 153.9 152.6 150.0 146.8 143.4 140.1 136.4 133.9 130.6 127.3 124.6 122.0 120.7 119.6 119.3 119.2 119.5 121.1 122.5 123.4 125.6 127.7 130.0 131.1 133.2 135.1 136.9 138.4 140.4 140.1 142.1 141.1 140.8 139.6 138.9 137.1 135.6 133.5 131.4 129.2 127.5 125.0
123.0 122.4 120.2 119.7 120.0 118.6 119.3 120.2 121.8 124.9 127.2 130.5 132.9 137.5 140.3 143.1 146.7 149.0 152.8 152.9 155.0 154.7 154.6 153.5 153.2 150.0 147.6 145.1 141.5 138.6 134.4 130.5 128.3 125.8 123.0 120.4 120.0 119.1 118.4 119.4 120.4 122.3 124.9 127.8 130.5 133.8 136.1 140.3 144.2 146.6 149.8 151.7 153.4 154.5 155.4 154.7 153.6 151.4 150.0 146.7 144.8 140.6 137.2 134.0 130.2 127.8 124.8 121.9 120.1 119.9 118.9 118.5 119.0 120.8 121.7 124.1 127.0 129.7 133.1 137.8 140.4 143.2 146.5 149.0 151.2 inf* 153.3 153.5 153.9 153.0 151.0 149.4 146.6 144.0 140.5 137.7 134.4 130.7 127.2 124.8 122.3 120.3 119.1 117.8 118.2
118.5 119.1 119.9 121.2 123.3 124.6 126.3 129.7 131.5 132.5 135.3 135.2 137.8 138.8 139.2 139.3 139.6 139.0 137.3 136.2 135.5 133.7 130.8 128.7 127.5 124.9 123.0 121.4 120.3 118.0 118.5 117.4 117.9 117.4 118.6 121.0 123.4 125.6 128.5 132.5 135.8 138.8 141.8 145.5 148.0 149.7 152.4 153.3 153.5 153.5 152.9 150.9 148.7 147.4 143.2 140.2 136.9 134.4 131.3 127.3 125.3 122.9 120.6 117.8 118.1 118.2 117.0 117.6 120.5 122.2 124.5 127.4 129.8 133.5 137.4 140.8 0.5 0.5 -0.2 -0.0 0.7 -0.6 0.3 -0.4 0.1 0.9 0.2 -0.2 -0.3 -0.7 0.0 -1.1 -0.0 0.1 -0.4 -0.4 0.6 0.6 1.0 0.6 0.2 -0.1 0.6 0.3 0.1
0.9 -0.1 0.1 0.5 0.2 0.1 0.5 1.3 -0.1 0.3 0.2 0.1 0.8 -0.0 0.8 -0.5 0.1 -0.4 0.2 0.3 0.3 0.1 -0.1 -0.6 0.4 0.0 0.6 -0.8 -0.1 -0.8 0.5 -0.3 -0.5 0.4 -0.0 0.1 -0.0 0.6 0.1 0.1 0.0 0.5 0.6 -0.2 0.4 -0.7 -0.4 -0.2 -0.3 0.3 -0.7 -0.7 0.1 -0.4 0.0 0.1 -0.3 -0.2 0.4 0.0 0.0 0.3 -0.3 -0.6 -0.2 0.8 0.3 1.1 0.5 0.5 -0.2 -0.8 -1.0 0.1 -0.5 -0.6 0.3 0.2 -0.6 0.1 0.7 0.5 -0.3 0.5 -0.9 -0.1 -0.2 0.6 -0.6 -0.4 -0.2 0.4 -0.7 0.1 -0.2 -0.2 -0.6 0.2 0.1 0.2 0.1 -0.0 -0.4 0.0 0.4
0.1 0.3 0.4 0.2 -0.1 -0.5 0.6 -0.1 -0.1 0.1 0.4 0.4 -0.3 -0.0 0.6 -0.3 0.0 -0.4 -0.7 -0.6 0.1 0.2 -1.2 -0.1 -0.1 -0.7 -0.0 -0.4 0.7 -0.5 0.5 -0.6 -0.5 0.7 -0.4 -0.2 -0.8 0.1 0.7 -0.1 -0.1 0.0 -0.4 -0.6 0.0 -0.1 -0.8 -1.2 0.2 -0.6 0.2 0.4 -0.0 -0.3 -1.2 0.7 0.4 -0.4 -0.5 0.2 -1.0 0.3 0.5 -0.6 -0.5 0.9 -0.2 0.1 -0.2 -1.0 0.5 0.8 -0.3 -0.4 0.7 -0.7 -0.1 -0.7 -0.8 -0.3 -1.3 -0.6 0.0 -0.4 -0.5 1.2 0.4 -0.2 0.5 0.3 0.1 0.4 -0.2 -0.3 0.9 0.0 0.7 -1.0 -0.4 -0.4 0.1 -0.0 0.5 0.3 0.0
