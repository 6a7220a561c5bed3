0 0.1 -0.1 0.1 0.3 0.1 0.5 -0.3 0 -0.2 -0.2 -0.1 0.1 0.1 0.2 0.7 0.3 -0.5 0.1 -0.2 -0.2 0.4 -0.1 -0.6 0.1 -0.1 -0.4 -0.3 -0.2 -0 -0.1 0 0.6 -0.2 -0.2 -0.1 0.3 -0.2 0.4 -0.4 -0.3 -0 -0.3 -0.2 0.1 0.2 0 -0.1 0.4 0.1 -0.1 0.4 -0.3 0 0.2 -0 -0.2 0.1 -0.2 -0.2 -0.3 0.4 -0.2 0.3 0.1 -0.1 0.2 0.1 0 -0.4 0 0.3 0.1 0.3 0.4 0.1 0.6 -0.5 -0.1 -0.8 0.2 0 0.5 -0.1 -0.6 0.4 -0.4 -0.4 -0.1 0.2 -0.2 0.1 -0.6 0.5 -0 0 0.2 0.1 0.1 -0.3
-0 0.1 0.3 -0 0 0.1 0.2 0.1 -0.1 -0.2 0.3 0.1 0 1 0.3 0.3 0 -0.3 0.3 -0 0 0.3 0.3 0.1 0 0.6 0.2 -0.3 0.2 0 0 0.2 0.1 0.6 0.1 0.1 0.3 -0.2 0.3 -0 0.4 -0.3 0.1 -0.5 -0.1 0 0.1 0.6 0.6 -0.4 -0.2 0.4 0.1 -0.4 0.1 -0.3 -0.3 -0.4 -0.1 0.7 0.1 -0 0.8 -0.1 -0 -0.1 0.1 -0.1 0.4 -0.1 0.2 0.1 -0.3 -0.3 -0 -0.7 0 0 0 -0 0.1 -0.1 0.2 -0.5 0.3 -0.3 0.1 -0.1 -0.1 -0.2 0.4 -0.3 -0.4 0.1 0.1 0 -0.3 -0.2 0.3 -0.3
0.2 0.2 0 -0.4 0.6 0 0.1 -0.1 -0.3 -0.1 0.1 -0.3 0 0.3 0.1 -0 0.3 0.3 0.3 -0.2 -0.5 0.2 0 -0.1 0.1 -0.1 -0.2 0.5 -0.5 0.3 0.3 0.5 0.1 0.2 -0.3 0 -0.6 -0.2 -0 -0 -0.1 0.3 -0.5 0 -0.1 0 0 0.6 -0.3 0.4 546 536.3 527.1 518.3 510 502.9 494 487.6 480.5 475 468.6 462.7 458 453.6 449.4 445.4 442.2 439.1 436.6 434 431.8 429.5 428 425.7 423.9 422.2 420.5 418.6 416.1 415 412.5 410.1 406.9 404.2 400.7 397.1 393.7 388.9 384.8 379.4 375.2 369.8 364.2 358.8 352.7 347.3 341.9 335.2 330.6 324.8
318.7 313 307.8 302.8 298.2 294.6 289.5 286.2 282.9 279.2 276.8 274.6 271.9 270.3 268.4 265.7 263.5 262 260.2 258.1 256.6 255 253.6 252.2 250.2 248.5 246.9 246.5 244.3 242.8 242.2 240.3 239.1 236.9 235.1 233.6 232.3 230.6 228.9 227.7 225.7 223.2 221.9 220.2 218 217.1 214.9 213.3 210.9 209 207.8 205.9 204.1 202.7 201.2 199.8 198.2 197.1 196.6 194.9 193.2 193 191.7 191.1 191.2 191.4 193.1 193.4 194.5 196.2 197.9 199.3 201.3 203.3 205.4 206.8 209 210.5 212.1 213 213.9 215.4 215.8 215.6 215.5 215.5 215.2 213.6 212.8 210.4 208.4 206.2 203.8 200.3 197.9 195.1 191 188.3 185.1 182.1
178.9 175.2 172.9 169.1 166.4 164.8 162.5 160.1 159.3 158.1 157.2 156.4 156 156.1 157.1 158 159.1 160.6 162.7 164 166.2 169.2 170.8 173.1 176 177.5 180.8 182.1 184.2 185.9 187.6 189 190.5* 191* 191.8 191.7 190.9 190.7 189.6 188.4 187 185.2 183.1 180 178.1 175.3 173.1 169.5 166.6 163.6 160.9 157.4 154.9 152.3 149.9 147.7 145.6 144.2 142.4 142.3 141.1 140.2 140.5 140.7 140.2 140.1 139.4 140.4 139.9 139.3 139.7 140.3 139.9 139.4 139.6 139.9 140.4 139.9 140 139.7 139.8 139.4 139.3 139.2 139.3 139.8 139.3 139.5 139.2 138.8 138.4 139 138.5 138.3 138.4 137.9 137.2 137 136.7 137
135.7 135.2 135.3 135.2 134.8 135.1 134.7 134.4 134.2 134.6 134.5 134.3 133.7 134.5 134.4 135.1 137.5 138.8 140.6 142.8 145.2 147.2 149.7 152.5 155.2 157.7 159.9 163.6 165.1 167.4 169.8 171.5 173.2 175.1 175.8 175.9 176.4 176.3 176.3 175 174 172.4 171.5 169.5 167.5 165.2 162.1 159.7 156.7 154.6 151.7 148.2 146.1 143.4 140.9 138.9 136.5 134.8 133.2 132 131 131.1 130.8 130.7 130.7 132.7 133.1 134.6 136.4 138.6 140.2 141.9 145 147.6 150.1 153.4 155.4 158.2 160.4 163.2 165 167.4 168.9 170.4 171.6 171.9 172.8 173.3 173 173 172.2 170.6 169.8 167.7 166 164.1 161.1 158.7 156.3 153.6
150.5 148.5 145.6 143.1 140.6 138.5 135.9 134.4 132.5 131.2 130 129.9 128.4 128.9 129.3 129.1 129.1 129.8 129.4 129.9 130.4 130.5 130.9 131.4 132.1 132 132.8 133.1 133.4 133.5 134.7 134.7 134.9 135 135.8 135.3 135.3 135.5 135.7 135.8 135 135.5 135.3 135.3 134.6 134.8 134.6 133.4 133.1 133 132.7 131.8 131.7 130.5 130.8 130.3 130 129.5 129.3 128.7 129 127.8 128.4 128.1 128.9 128.3 129.4 130.3 131.8 133.2 134.7 137 139.6 141.9 144 146.4 149.1 152.1 154.7 157.2 159.6 162.1 164.5 166.3 167.5 169.2 169.9 171.2 171.5 171.6 171.8 170.8 169.9 168.9 166.7 165.2 163.2 161.4 158.8 156
153.5 151 148.3 145.6 142.7 140.7 137.9 135.9 133.9 132.2 131.2 129.4 128.5 127.3 127.5 127.9 128.1 129.2 129.9 131.5 133 135.1 136.7 139.4 141.4 143.8 147 149 151.8 155.2 157.3 159.8 162.1 164.1 166.6 167.6 169.4* 170* 170.5 171.1 171.3 171.8 170.3 169.7 167.9 167 165.1 163.3 161 158.4 156.1 153.5 151.1 148.1 145.4 142.4 140.6 137.9 135.4 134.1 132.2 130.4 129.2 127.9 127 127.5 127 127.6 127.3 127.6 127.4 127.8 128 127.9 128.3 128.4 128.3 128 128.8 128.6 128.6 128.5 128.7 129.8 130 130 130.3 129.2 130 129.4 129.4 130.1 130.1 129.5 129.3 129.2 129.5 129.7 130 129.4
128.8 128.6 128.8 128.8 127.8 128.3 127.9 128.2 127.3 127.9 127.9 127.8 127.8 127.3 127.2 126.8 127.1 126.9 127.7 128.4 129.1 130.9 131.6 133.7 136.4 138.1 140.8 142.3 146.2 148.2 150.9 154.1 156.4 158.3 161.5 163 165.1 166.7 168.2 169.3 170.1 170.6 171.6 170.8 170.4 169.2 168.8 167 165.2 163.1 161.3 158.2 156.1 153.6 151.1 148.4 145.2 143.2 140.3 137.9 135.8 133.6 131.7 130.1 129.2 128 127.3 126.7 127.2 127.1 127.5 128.9 129.4 131 133.2 134.8 137 139.3 141.9 144.6 147.2 149.5 152.1 154.2 157.1 159.7 161.7 164 165.2 166.9 168.2 168.5 169.8 169.2 169.5 168.6 168.3 167.1 166.4 163.9
162.8 160.8 158.6 156.4 153.8 150.7 148.5 145.5 142.9 140.5 138.1 135.8 134.2 132 129.8 128.8 127.8 127.8 126.7 126.4 126.7 125.9 127.2 126.8 126.9 127.6 127.5 127.7 128.6 129.4 129.1 129.6 130 130.6 130.8 131.3 131.4 132 132.6 132.2 133.1 133.6 133 133.2 133.4 133.4 133 133.5 133.3 133.2 132.8 132.2 132 131.5 132.1 130.8 130.7 130.5 129.6 129.2 128.9 128.8 127.6 127.7 127.4 127.1 126.5 126.8 126.6 126 125.9 126.9 126.5 126.9 128.4 129.2 131.1 133 134.6 136.6 139.9 141.4 144 146.9 149.7 152.1 154.3 157.3 158.9 161.1 163.4 165.2 166.4 167.6 168.3 168.9 168.7 168.6 168.5 167.9
166.4 165 163.6 162.1 159.7 157.4 155.1 152.6 150.2 147.4 144.9 142.3 139.6 137.5 135.3 132.7 131.4 129.8 128.4 127 126.4 126.3 125.7 126.5 126.5 127.6 127.7 130.1 131.7 133 135.9 137.7 139.9 143.2 145.8 148.3 150.8 153.5 155.1 157.9 160.6 162.4 164 165.5 166.7* 167.6* 168.5 168.1 169.3 168.7 167.3 167.3 166.2 164.6 163.2 161.3 159.1 156.1 153.5 151.4 149.3 145.8 143.6 141.1 138.7 135.9 134.4 132.2 130.8 129 127.7 127.1 126.5 125.9 125.5 125.8 126.1 126 126.4 126.3 126 126.8 126.5 126.6 126.6 126.4 126.3 127.2 127.5 127.8 127.2 127.6 127.6 128 127.7 127.8 127.7 128.1 128.5 127.8
128.1 128.6 127.9 127.4 127.7 128.1 127.8 127.4 127.3 127.7 126.8 127.5 126.8 126.9 126.2 126.1 127 126.1 125.7 126 125.5 125.4 125.3 125.4 125.9 125 125.6 125.4 126.7 127.4 129 130.3 132.4 134.4 136.5 138.9 141 143.6 146.1 149.1 151.7 154 156.2 158.8 161.1 163.1 164.3 166.1 166.7 167.8 168.1 168.8 168.3 168 167.8 166.8 164.7 163.9 162 160 157.4 155.6 152.9 149.7 146.9 144.6 142.4 140.7 136.9 135.2 133 131.1 129.5 128.2 126.8 126.5 125.7 125.6 125.6 125.4 126.9 127.1 128.7 130.1 131.7 133.9 135.6 138.6 140.8 143.1 145.9 148.5 150.9 152.9 155.9 158.1 160.6 162.6 163.8 165
166.1 166.6 167.1 167.2 167.1 166.7 166.6 165.7 163.1 162.4 160 158.2 156.4 154 152.6 149.2 146.3 143.6 141.7 138.8 136.6 134.1 132.8 130.7 129.3 127.4 126.5 125.5 124.8 125.1 124.4 124.8 124.7 125.3 125 125.6 125.7 126.2 126.5 127.6 127.1 128.2 128.1 129.5 129.1 129.7 129.4 130.6 130.5 130.6 131.1 131.8 131.3 131.6 132 132 131.4 131.1 131.8 131.5 131.3 131.2 130.6 130.4 129.7 129.4 129.1 128.5 128.2 128.3 127.4 127.3 126.7 125.9 126.1 125 125.5 125.1 124.7 125 124.5 125.2 124.2 125.5 126 126.9 127.6 129.1 130.5 133.2 135.2 137.8 140 142.6 144.4 147.5 150.1 152.7 154 157.3
158.5 160.9 162.6 164.6 165.2 165.9 166.2 166.4 166.3 166.2 165.4 165.1 163.2 162.3 160.2 158.1 156.3 153.4 151.7 149.1 146.4 144.1 141.7 139.4 136.7 134.3 132.5 129.9 129.3 127.3 126.3 125.8 124.5 124.3 124.5 124.5 125.7 125.7 127.3 129 130.6 132.3 135 137.2 139.2 141.9 143.8 147.1 149.4 152 154.4 156.5 158.5 160 161.6 163.3 165.1* 165.8* 166.2 166.5 167 166.5 166.4 164.9 163.6 161.8 160.6 159.1 156.4 154.8 152.4 149.4 147.4 144.3 142.2 139.5 137.4 134.6 132.7 131 128.9 127.4 126 125.6 124.7 124.4 124.3 124.2 124.2 124 124.2 124.5 124 124.2 124.8 125.3 125 125 125.6 125.6
125.9 125.9 125.8 126.1 126.5 126.5 125.8 126.8 126.3 126.1 126.1 126.6 125.8 126.1 126.5 126.6 126.8 126.3 126 125.8 126.2 125.8 125.7 125.3 125.1 125 125.1 125 125.2 124.8 124.5 124.7 123.7 123.9 124.2 124.2 123.9 123.4 123.4 124 124.4 124.4 125.8 127.2 129 130.7 132.2 134.2 136.7 139 141.5 144.4 146.8 148.5 151.8 154.3 156 158.9 160.5 162.1 163.3 165 165.9 165.9 165.7 166.8 166.1 164.9 164.9 162.6 161.8 159.8 158 156.3 154.7 151.4 149.6 146.4 143.8 141.6 138.5 137.1 134.1 131.7 130.2 128.4 126.7 125.8 125.2 124 123.4 123.8 124 124 125 125.8 127 129.2 130.9 133.2
135.5 136.4 139.2 142 145.1 147 149.7 151.6 154.5 156.7 158.6 160.3 161.4 163.4 163.6 164.4 164.8 165.3 165.5 164.7 164.2 163 162 160.3 158.2 157.4 154.8 152.5 150.1 147.3 144.9 142.7 140.4 137.7 135.1 133 130.7 129.1 127.5 126 125.1 124.8 123.4 122.8 123.1 123.7 123.1 123.9 124.1 123.9 123.8 124.6 124.6 125.2 126.1 126 125.8 126.7 126.8 128.1 128 128.1 128.6 128.8 128.9 129 129.6 129.5 129.8 130.1 130.3 129.7 129.9 129.4 128.9 129.6 129.5 128.6 128.1 127.6 127.6 127.5 127 126.1 126.1 125.2 125.2 125 124.6 123.6 123.7 123.6 123.6 123.1 123.3 123.4 122.5 123.1 124.1 124.2
125 126.6 127.9 129.4 130.5 133.2 135.5 137.9 140.6 142.1 144.7 147.6 150.2 152 154.2 156.6 158.4 160.2 161.4 162.7 163 164.3 164.6 164.4 163.9 164.2 163.2 161.8 160.7 159.4 157 155.5 153.2 150.6 148.2 146.3 143.7 141.1 138.2 136 133.9 131.3 129.3 127.8 126.6 125.4 124.1 123.6 123.4 122.4 123.1 123 124.3 124.3 126.1 127 129.2 131.1 133.1 135.7 137.4 140.1 142.9 145.1 147.8 150 152.4 154.3 156.2 158.3 160.5 161.6 162.6* 163.4* 164.5 164.8 164.6 164.5 163.8 163.3 161.5 160.5 159 157.2 154.8 152.7 150.8 148.7 145.5 143.2 141.2 138.3 136.2 134 131.5 130.2 127.9 126.2 125.3 124.3
122.9 122.7 122.3 122.5 122.1 122.6 122.9 122.5 122.6 122.8 122.5 123 123 123.1 123.9 123.4 123.6 123.1 124.2 124.1 124.6 124.2 124.5 124.6 125.2 125 124.2 125.5 125.2 124.7 124.5 124.6 124.2 124.5 124.9 124.5 124.1 124.4 124.3 124.1 124 124.1 123.7 123.7 123.5 123 123.1 122.8 122.6 122.7 122.6 122.6 122.4 121.8 122.2 122.3 122.5 122.7 123.2 124.1 125.6 127 128.4 130.3 132.3 134.4 136.8 139.1 141.9 143.9 146.5 149.2 151.5 153.4 155.5 157.5 159.5 161.1 162 163.5 164 163.7 164.2 164.4 164 162.8 161.8 160.5 159.1 157 155.4 153.6 151.1 148.9 146 144 141.1 138.9 136.5 133.7
131.5 130.1 128.2 126.5 124.7 124 123.1 122 121.6 122.1 122.2 122.5 123.4 124.4 126.1 127.5 129.5 131.3 133.4 135.9 137.8 139.9 142.7 144.9 147.7 150.3 151.8 154 155.6 158.2 159.8 160.8 162 162.8 162.7 163 162.9 162.9 161.6 160.7 160 158.3 156.4 154.8 153.2 151.4 148.6 146.6 143.4 141.4 139.1 136.5 134.2 132.9 129.6 127.7 126.6 125.3 123.4 122.6 122.1 121.7 121.1 121.8 121.8 121.7 121.5 122.6 122.4 122.3 123.1 123.6 123.3 124.2 124.3 124.8 125.3 125.3 126.1 126.7 126.6 127.1 127.2 127.5 128.1 127.7 128 128.9 128.2 128.2 128.1 128 127.9 128.1 127.2 126.7 127.1 126.5 126.2 125.9
125.5 124.9 124.7 124.3 123.7 123.6 123.7 123 123.1 122.2 122.2 121.8 121.4 121.2 120.9 121.5 121.3 121.7 121.8 122.6 123.9 125.8 127.5 129.5 130.8 132.8 134.6 136.8 139.6 142.1 144.5 146.6 149.1 151.5 153.5 155.9 156.7 158.6 159.6 160.6 161.6 161.6 162.7 162.3 162.2 161.3 160.9 159 157.6 156.9 154.6 152.8 150.3 148 145.7 143.7 141.1 138.5 135.5 134 132 130.2 127.8 125.6 124.4 123.8 122.6 121.9 121.3 120.9 121 121.5 122.4 122.8 124.8 126.2 127.2 128.9 131.8 133.7 135.6 137.8 140.9 143.1 145.3 148.1 149.6 151.9 153.8 156 156.9 159 159.9* 161* 161.5 161.5 162.5 162.6 162.1 160.8
160.1 159 157.3 155.3 154 151.9 149.5 147.7 144.7 142.6 140.1 138.1 135.4 132.8 130.5 129.1 126.8 125.9 124.3 122.9 121.8 121.2 121.3 120.9 120.4 120.6 121 120.7 121.5 120.7 121.4 121.2 121.9 121.7 121.7 121.9 121.8 121.6 122.1 122.2 122.4 122.4 122.3 122.8 122.7 123.2 123.3 122.7 123.2 123.1 123.2 122.9 122.9 123.4 123.1 122.5 122.4 122.7 122.4 122.3 122.1 122.4 122.3 122.1 121.7 121.5 121 121.9 121.3 120.9 121.5 120.4 120.6 120.5 120.4 120.6 120.4 120.5 120.6 121.3 121.8 122.7 124.6 125.3 127.8 129.8 131.4 133.4 136 138.2 140.5 143.6 145.8 147.2 149.7 152.1 154.9 155.8 157.5 159.3
160.2 160.6 162.2 162.3 161.9 161.9 161.2 160.6 159.6 158.1 157.4 155 152.9 151.4 148.6 146.7 144.5 141.4 139 137.3 134.6 131.7 129.8 128.3 126.6 124.5 123.1 122.5 121.2 120.3 121.1 120.6 120.6 121.3 121.6 122.7 123.9 125.6 127.1 128.9 130.6 133 135.5 137.6 140 142.8 145.1 146.6 149.3 150.9 153.2 155.3 156.5 158.4 159 160.2 160.3 160.6 160.8 160.3 160 159 158.4 157 155.8 154.5 152.5 150.4 148 145.7 143.1 141.4 138.9 136.7 133.6 131.9 129.3 127.8 126 124.5 123.4 121.8 121.3 120.7 120 119.9 119.9 120.2 119.9 120.4 120.6 120.7 121 121.3 121.4 122.1 122.2 122.8 122.8 123.9
124.1 123.9 124.3 124.7 125.2 125.4 125.3 125.9 125.4 126.2 126.2 126.3 126.7 126.7 126.6 126.2 126.1 125.5 126 125.3 125 124.8 124.1 124.1 123.6 122.9 123.1 122.2 122 121.8 121.4 120.8 120.3 120.6 120.1 120 119.8 119.6 120.5 119.1 120.1 120.1 120.5 121.9 122.8 123.9 125.5 127.2 129.3 131.5 133.6 135.6 137.8 140.4 143.2 144.8 147.3 148.8 151.6 153.2 155.4 155.9 157.7 158.8 159.4 159.2 160.5 160.2 159.9 158.8 158.3 157.3 155.8 154.8 152.5 150.4 148.6 145.9 144.1 142.5 139.4 137.1 134.6 132.8 130.6 128.8 125.9 125.2 123 122.2 121.1 120.2 119.4 120 119.1 119.2 120.7 121.2 122 123.6
124.6 126.8 128.6 130 132.5 134.6 137 139.1 142 143.7 146.5 148.8 150.4 152.1 154.3 156 157.1 158.1* 158.6* 159.6 160 160.1 160.4 159.3 158.6 157.2 156.6 154.7 154 151.1 149.4 146.9 145.3 142.9 140 138 136.4 133.7 131.4 129.2 127.2 125 123.7 122.8 121.4 120.6 119.9 119.1 118.8 119.1 119 118.8 118.9 119.5 118.8 118.9 119.5 119.8 119.8 120.1 119.9 120.1 120.4 120.7 120.9 120.7 121 120.8 120.7 120.9 121 120.6 121.1 121.4 121.4 121.3 121.3 121.4 121.4 121.5 120.7 120.8 121.7 121.3 120.7 120.9 120.8 120.5 120.5 120.1 119.9 119.5 119.7 120.3 119.7 119 119.2 119.4 119.4 119.2
118.6 118.5 118.6 118.5 118.7 119.5 120.2 121.4 122.2 123.7 125.9 127.3 129.6 131.6 133.4 136.1 137.9 140.5 142.7 145.2 148.1 149 152 153.8 154.7 156.7 157.6 158.4 159.8 159.8 159.2 159.5 159.5 158.8 157.5 156.4 155 153.3 151.6 149.7 147.6 145.1 143.2 140.5 138.5 136.2 134.1 131.8 129.2 127.7 125.4 123.8 122.4 121.4 120 119.7 119 118.4 118.7 118.4 119 120.3 120.8 121.9 124.2 125.7 127.1 129.4 131.6 133.4 135.6 137.7 140.5 142.6 144.8 146.9 149.1 150.9 152.1 154.5 155.7 156.7 157.4 157.9 158.7 158.5 158.1 158 157.1 156.3 154.8 153.6 152.4 150.6 148.9 146.6 144.4 142.5 139.5 137.3
135.3 133.4 130.6 128.4 126.8 125 123.2 122.3 120.6 120.2 119.3 118.2 118.6 118.4 118.6 117.8 118.9 118.8 118.9 119.5 118.9 120 120.1 120.4 120.6 120.5 121.2 122.6 121.8 122.1 123.3 123.3 123.3 123.7 124.1 124.4 124.6 124.5 124.4 124.5 124.3 124.8 124.6 124.4 124.1 124 123.8 123.6 123.1 122.9 122.3 121.9 122.5 121.4 120.8 120.5 120.8 120 119.4 119.4 119 118.9 118.6 118 118.4 118.1 118 118.2 117.9 118.4 118.6 119.3 120.9 122 123.2 124.9 126.3 128.3 130.4 132.7 135.3 137.5 139.7 141.4 144.3 146.5 148.3 150.6 151.9 154 154.7 155.5 156.1 157.1 157.7 158 156.8 156.7 156.7 156
154.7 153.2 151.9 149.3 148 146.3 144.3 142 139 137.5 134.8 133 130.6 128.3 126.5 125.2 123.6 121.2 120.5 119.2 118.5 118.3 118 117.9 117.8 118.5 119.1 119.9 121.1 123 124.1 125.6 128.4 130.1 132.6 134.1 136.6 138.9 141.7 143.6 146 147.7 150.2 151.3 153.2 153.7 155* 156.4* 156.7* 157.4 157.9 157.8 157.4 156.6 155.9 154.9 154.1 151.8 151.1 148.3 146.2 144.4 142.2 140.3 137.5 135.8 133.2 131.6 128.7 126.8 124.9 123.4 121.3 120.2 119.1 118.9 118.1 117.8 117.6 117.5 117.1 117.1 117 117.7 117.3 117.9 118.2 118.2 117.7 118.4 118.1 118.4 118.7 118.3 118.8 119 119.5 119.4 119.1 119.5
119.5 119.4 119.4 119.8 119.9 119.6 119.6 119.5 119.5 119.6 119 119.2 119.1 118.9 119.1 118.6 119.3 118.9 118.6 118 117.5 117.9 117.8 118.4 117.4 117.6 117.4 117.5 117.2 116.9 117.3 116.4 117.4 117.1 117.1 117.6 117.9 118.4 119.8 120.3 122.5 124.4 126.1 128.1 130.2 132.1 134.3 137.1 139.5 141.4 143.5 -0 0.3 0.2 0.3 -0.2 0.1 0.1 0.1 0.2 0.5 0.1 -0 -0.4 0.4 0.2 -0.2 0.2 -0.2 -0.3 0.1 0 0.6 -0.1 -0.2 -0.6 -0.2 -0.2 -0.3 -0.1 0.1 0.1 0.3 -0.2 -0.1 -0.2 -0 0.1 -0.7 0.1 0.3 -0.2 0.2 -0.3 -0.1 -0.4 -0.2 0 -0.2 -0.1
0.2 -0.5 -0 -0.3 0 0 0.1 0.2 -0 0 0.1 0 -0.4 0.1 0.1 -0.6 0.3 0.1 -0.4 -0 0.2 0.1 0.1 -0.4 -0 0.4 0.2 -0.3 0.1 0.3 0.5 -0.3 -0.3 -0.2 0.4 0.4 0 0.5 -0.5 -0.1 -0.2 0.2 0 0.4 -0.3 -0.1 0.2 0.6 0 0.2 0.3 0.2 0.5 0.2 0.4 0.4 -0.3 -0.2 0.4 -0.5 0.1 0.3 0.1 0.1 0.4 -0.3 -0.2 0.6 -0.4 -0.2 0.5 -0.4 0.5 0 0.2 0 0.3 0.5 0.5 0.5 0.1 0.1 0.1 -0.3 -0.3 0.2 0.2 -0.2 0.1 -0.4 -0.6 0.1 0.3 -0.3 0.4 0.6 0.1 0.7 -0.6 -0.2
-0.3 -0.4 0.1 -0.3 -0.5 0.3 0.8 0.2 -0.2 0.4 0.1 0 0 0.1 -0 -0.1 -0.1 -0.4 -0.2 -0 0.3 0.1 0.3 0.2 0.2 -0.4 0.6 0.4 -0.1 0 0.6 -0 0.2 -0.3 0.1 -0.1 0 -0.3 0.2 -0.4 0.2 -0.4 0.3 0.8 0.2 0.5 -0.6 0.2 -0.4 0.1 0.3 -0.4 0.1 -0.4 -0.1 -0.3 0.2 -0.1 -0.2 0.1 0 0.1 -0.1 0.1 -0.1 0 0.1 -0 0 0.1 -0.2 -0.2 0 -0.1 -0.2 0.2 -0.3 -0 0.5 -0.2 0.1 -0.1 0.2 0.4 0.4 0.3 -0.1 0.5 -0.1 0.3 -0.1 0 -0.4 0.2 0.7 0.6 0.3 0.4 -0.1 -0.3
