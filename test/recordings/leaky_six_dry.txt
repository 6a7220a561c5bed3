0 0.4 -0.3 0.3 -0.1 -0.1 0.6 0 -0 0.2 0.3 -0 0.2 -0.3 -0.1 -0.1 -0.4 -0.5 -0.5 -0.1 -0.1 -0.1 0 -0.4 -0 0.1 0.2 -0.3 -0.1 -0.6 -0.2 -0.7 -0.4 0.3 -0.7 0.2 0.1 -0.1 0.1 0.2 0.3 -0.1 -0.2 -0.2 -0.3 -0 -0.2 0.3 -0.6 -0.3 -0.3 -0.6 0.6 -0.7 -0.1 -0.2 0.5 -0.6 0.3 -0.2 -0 -0.2 0.2 -0.3 -0 0.1 0.6 -0.7 0.5 0.3 -0.1 0.1 -0.1 0.5 0.1 -0.1 -0.1 -0.1 -0.1 -0.3 0.6 -0.6 -1.1 -0 -0 0.1 -0.1 -0 0.1 0.3 -0.1 -0.1 0.6 0.2 -0.3 0.7 0.2 -0.2 -0.4 0.1
-0.2 -0.3 -0.4 -0.2 0.3 -0.1 -0.4 0.2 0 0.3 0.4 -0.1 -0 -0 -0.3 0.2 0.4 0.1 -0.1 -0.1 -0.2 -0.2 -0.1 -0.3 -0.1 -0.5 0.1 0 -0.3 -0.7 -0 0.3 -0.2 -0.1 -0.2 0.2 -0.3 0.3 -0.1 0.3 0 -0.1 -0.4 -0.2 -0.1 0.2 0.1 -0.2 0.1 0.3 -0 -0.1 -0.1 0.2 0.2 -0.3 0.1 -0.1 -0.2 0.4 0.2 -0.2 0 0.2 -0.2 -0 0.2 -0.5 0.1 0.2 0.2 -0.4 0.1 -0.3 0.2 0.2 0.1 -0.2 -0.2 0.3 -0.3 0.1 0.2 -0.1 0.7 0 0.6 -0.6 -0.7 0.3 0.2 -0.1 -0 -0.6 -0.2 -0.3 -0.1 0.3 0 0.1
-0.2 -0.1 0 -0.1 0.4 -0.3 0.6 -0.3 0.3 -0.2 0.5 0 0.1 0.2 -0.2 -0.3 -0.6 0.4 -0.2 -0.2 -0 0.6 -0.5 0.1 -0.1 0.2 -0.5 -0.1 0.3 0.5 0.5 -0.3 0 -0 -0.4 -0.4 0.2 0.1 -0 0.4 -0.3 0.2 0 -0 0.1 0.1 0.1 0.1 0.6 -0.1 534.5 529.5 524.8 520.9 516.6 513.6 509.6 506.4 503.5 500.7 497.7 494.6 491.2 487.8 484.9 481.4 477.3 474 469.7 464.9 460.7 455.3 450.2 445.2 438.9 433.4 426.9 421.2 414.3 408 400.9 394.5 388.2 381.4 374.2 368.6 362.3 355.9 350.6 344.3 339.4 334.9 330.4 326.2 321.8 318.2 315.9 312.7 311 308.8
308.1 306.9 306 305.3 305 304.8 305 305.1 305.4 305.4 306.3 306 306.4 306.3 305.3 304.6 304.7 303.3 302.1 300.4 298.7 296.1 293.9 290.9 288 283.9 281.2 277.2 272.5 268.6 264.4 260.2 255.5 251.5 246.6 242 237.9 234.3 230 226.9 223.6 220.5 217.9 215.2 213.2 211.5 210.1 208.5 207.6 206.4 205.2 204.7 203.8 202.7 202.4 201.5 200.8 199.5 198.6 198.5 197.8 197.2 196.5 196 194.9 194.5 193.2 192 191.8 191.5 189.7 189.6 188.2 187.3 186.4 185.4 183.9 183.2 182.1 181.1 179.5 179 177.9 176.9 174.6 174 172.3 171.9 170.9 169.4 168.3 168 167.3 166.1 165.5 164.2 164.2 164.2 164.3 165.2
165.2 165.9 168 169.3 171.3 173.4 175.4 177.8 180 181.3 184 186.7 188 190.2 191.6 192.9 194.7 195.4 195.6 196.2 195.5 195.4 195.1 193.9 192.2 191 189 187.2 184.7 181.7 178.9 176.1 173.1 170.6 167.6 164.5 161.3 158.4 156.1 153.3 151.3 148.8 147.5 146.7 145 144.1 144.2 144.7 145 145.2 146.1 147.5 148.9 151 153 154.8 157.5 160.1 162.4 164.9 168.1 170.8 172.6 174.7 177 178.6 180 182* 182.2* 183 183.3 183.2 183.1 182.6 181.9 180.3 178.5 176.2 174.3 171.7 169.4 167 163.9 160.9 157.8 155.1 152.3 149.3 146.8 144.9 141.9 140.3 138.5 137.9 136.6 135.9 135.5 135.3 135.2 134.6
135.1 135.1 134.5 135.1 135.1 134.4 134.7 134.8 134.7 135 134.5 134.9 135 135.2 135 134.9 135.2 134.3 135.2 134.8 134.4 134.6 134.1 134 134.4 134.1 134.4 133.8 133.6 133.5 134.1 133.5 133.1 132.8 132.6 132.7 132.7 132.8 132.6 132.2 131.8 131.6 131 131.3 131.6 131.3 131.5 130.9 131.8 132.1 132.9 134.2 134.8 137 138.9 141.9 143.6 146 149 151.1 154.5 156.4 159.2 161.4 164.2 165.5 168.3 169.5 171.2 171.9 173.2 173.6 173.9 173.6 173.2 172.5 170.9 169.3 167.5 166.1 163.6 161.7 158.9 155.9 153.8 151.4 148 145.2 142.6 140.7 138 136 134.5 132.7 131.5 130.3 129.6 129.5 129.5 130
130.3 131.6 132.9 134.4 136.3 138.5 140.6 143 145.2 148.2 150.8 153.4 155.9 158.9 162 163.6 165.6 167.6 168.9 170.5 171.3 172.1 172.7 172.8 172.4 171.6 171 169.4 168.5 166.3 164.4 162.4 159.9 156.8 154.5 152 148.8 145.7 143.8 141.2 139 136.7 134.7 132.9 131.8 130.3 129.4 128.6 128.8 128.4 128.7 128 128.8 128.9 129.1 129.9 129.9 130.1 130.3 131.4 131.5 131.9 131.8 132.8 133 133.1 133.5 133.3 134.3 134 134.7 134.5 134.5 134.9 134.8 134.4 134.6 134.6 134.2 133.6 133.6 133.1 132.9 132.7 132.3 131.8 131 131.1 130.6 130.1 129.9 130 128.7 128.3 128.8 128.1 128.5 127.7 127.8 128.1
128.3 128.6 129.4 130.3 131.6 133.3 135.7 137.6 139.6 142.2 144.8 147.5 149.8 152.4 155.1 158.3 159.9 162.4 163.6 166.1 166.9 168.2 169.3 170.1 170.5 170.6 170.2 169.3 169.3 167.4 165.9 164.5 162.2 159.9 157.4 155.4 152 149.4 147 143.8 141.6 139.7 137 135.1 133.3 131.1 130.1 128.8 127.8 127.6 127.5 127.5 128 129.2 130.4 131.7 133.2 134.8 137.1 139.3 142.2 145 147.7 150.1 152.7 155.5 158 160.6 163.1 164.5 167.2 167.5 168.8* 169.9* 170.7 171.3 172 170.8 170.7 169.3 168.1 166.2 165.4 162.6 160.2 158.6 155.5 152.9 150 147.1 144.2 142 140 137.3 135 133.4 131.1 130.3 128.7 127.7
127.6 127.3 127.1 127.3 127.5 127.7 127.1 126.6 128 127.4 127.5 127.8 127.7 128.2 127.6 128 127.8 128.7 128.3 128.8 129 128.3 128.6 128.9 128.8 128.7 129 129.1 128.6 128.7 128.9 128.7 128.6 128.2 128.9 128.2 128.3 128.1 128 127.9 127.5 127.8 127.9 127.6 127.6 127.4 127.2 127.6 126.8 127.1 127.2 127 126.6 126.6 127.8 127.8 129.1 130.6 132 133.3 135.3 138 140.2 142.9 145.6 148.2 150.4 152.9 156.2 158.1 160.2 162 164.6 165.7 167.1 168.6 169.3 169.8 169.4 168.7 168.7 168.1 166.8 165.9 164.1 161.7 160.1 157.6 155 153 149.5 147.7 145.1 141.6 139.7 137.3 134.8 133 131.2 129.9
128.4 127 127.4 126.9 126.4 127.2 128.2 128 129.6 131.1 133.2 134.9 136.8 139.9 141.9 144.8 147.9 149.6 152.4 155.3 157.5 160 161.9 164.7 165.8 167.1 168.2 169.1 169.1 169.7 169.9 168.9 168.6 167.5 166 165.3 163 160.8 158.2 156.1 153.4 150.9 148.3 146.4 143.4 141 138.5 136.6 133.5 131.4 130.2 128.9 127.7 126.8 126.7 126.9 126.4 126.4 126.9 126.6 126.8 127.3 126.8 128.3 128.1 128.6 128.9 129.4 129.2 130.6 130.6 130.9 132.1 131.1 132 132 131.8 133 132.1 132.7 132.7 132.8 132.4 133 132.5 131.9 131.7 131.9 131.1 131.3 130.9 130.3 129.5 129.2 129.3 128.7 129 127.9 127.8 127.6
127.1 126.9 126.9 126.3 126.3 126 126.7 126.2 126.7 126.2 127.9 128.9 130.7 132.3 134.1 136.4 139.1 141.5 143.6 146.6 148.7 151.6 153.6 156.6 159.2 160.5 162.8 163.7 165.3 167.4 167.4 168.1 167.7 168.1 167.5 167.4 165.9 165.5 162.9 161.5 158.8 157.1 155.3 152.4 149.6 147.5 145.1 142.4 140.1 137 135.8 133.4 130.7 130.3 128.2 127.4 125.9 125.8 125.3 126.2 126.3 126.9 128.1 129.9 131 133.2 134.8 136.9 139.7 142.2 145 147.8 150.1 152.7 155.5 157.8 159.9 162.1 163.2 165.3 166.3* 167.7* 168.9 168.5 169.4 168.8 168.4 167.5 166.7 164.9 162.8 161.6 159.4 157.3 154.9 151.8 149.6 147 144.3 141.7
139.3 136.6 134.5 132.8 130.4 129.1 127.5 126.5 125.9 125.7 126 125.5 125.8 125.7 125.6 124.7 125.8 125.8 125.6 126 126.5 125.8 126.1 126.6 125.9 126.2 126.7 127 127.2 127.1 127.7 127.1 126.7 127 127.3 127.2 126.5 127.2 126.8 127 127.4 126.9 126.7 126.7 126.5 127.2 126.7 126.6 126.1 126 126.1 125.3 126.1 125.4 125.7 125.7 125.2 125.5 125.6 125.9 125.4 125.8 125.4 125.5 126.4 126.8 128.2 129.8 131.6 133.2 134.8 137.9 139.9 142.3 144.7 147.6 150.1 152.7 154.9 157.6 159.2 161.4 163 164.7 165.4 166.5 167.1 167.3 167.3 166.9 166.9 166.2 164.3 163.4 161.1 159.3 157.3 155.2 152.9 149.7
147.3 145.2 142.5 140.8 137.6 135.2 133.7 130.6 129.1 129 126.8 126 125.3 124.8 125 124.9 126.2 127 128.2 129.1 130.5 132.9 134.8 137.5 139.3 142 144.9 147.6 150 152.1 154.7 157.8 159.6 161 163.6 164.4 165.7 166.4 167.7 167.6 167.6 167 166.3 165.9 164.6 163.7 161.2 159.5 157.8 155.4 152.6 150.7 147.9 145.4 142.7 140.4 137.5 135.3 133.5 131.3 129.6 128.3 126.8 125.9 124.5 124.6 125 124.5 124.7 125 125.1 125.6 125.7 125.8 126.5 126.4 126.7 127.3 127.8 128 128.1 128.6 129.2 129.7 130.3 130 130.3 129.9 131.1 131.2 131 130.8 130.3 131.2 130.7 131.2 130.8 130.8 130.1 130.2
129.1 129.6 128.8 128.1 127.9 127.4 127.3 126.7 126.1 126 125.7 125.6 125.4 125.4 124.9 125.1 123.8 124.4 124.7 124.3 125.1 126 126.6 128.2 130.1 131.7 134.2 136.6 138.2 140.3 143.1 145.4 147.7 150.4 152.8 155.1 157.6 159.6 161.1 162.4 163.9 164.8 165.6 165.6 165.1 166.1 165.2 164.5 163.6 162.3 160.6 159.4 157 154.9 152.2 150.1 147.8 145.1 142.7 139.9 137.9 135.2 133.2 131.1 129.6 128.3 126.7 125.3 124.9 124.7 124.4 124.4 124.4 125.3 126.3 127.6 129.4 131.1 133 135.4 137.4 139.9 142.6 144.7 147.4 149.8 152.4 155 157.3 159.5 161.3 162.5 164.8 165.8* 165.8* 166.5 166.8 166.9 166.7 165.8
164.1 164.5 162.3 160.6 158.1 156.2 154.2 151.3 149.3 146.4 144.3 141.3 139.2 135.9 134.6 132.2 130 128.7 126.9 126 125.1 124.6 124.6 124.3 124.7 124.1 124 124.1 124 123.7 124.2 123.9 124.3 124.4 124.4 124.3 124.8 124.8 125.3 125.2 125.4 125 125.2 124.9 125.1 125.6 125.4 125.4 125.3 125.9 125.4 125.8 125.4 125.6 125 124.8 125.5 125 125 125.1 125 124.7 124.2 124.2 124.3 124.4 124.3 124.1 123.7 123.9 124.1 123.5 123.5 123.9 124.1 123.8 123.8 123.9 124.9 125.7 127.3 129 130.6 132.8 134.2 136.4 139.6 141.9 143.8 146.7 148.8 151.5 153.9 156.2 157.7 159.4 161.5 162.6 164.2 164.3
164.9 164.6 165.6 165.3 164.4 163.3 161.6 160.3 158.9 157.7 155.3 152.6 150.6 148.2 145.7 142.8 140.4 138.4 136 133.5 132.2 129.7 127.8 126.8 125.6 124.4 124.3 123.7 123.4 123.8 124.4 124.9 126.3 127.3 129 131.1 132.6 135 137.2 140.1 142.2 145.4 147.8 149.6 152.2 154.4 156.6 158.8 160.7 162.5 163.7 163.8 164.7 165.2 165.4 165.3 165 164 162.9 162.5 160.5 159.1 156.4 154.8 152.6 150.1 147 144.9 142 139.4 137.3 135.2 132.8 130.8 129.1 127.1 126.1 125 124.1 123.6 122.8 123 123 123.4 122.8 123.6 123.3 124.2 124.1 124.6 125.2 125.8 125.3 126 125.8 126.7 126.9 127.6 127.7 128.1
128 128.5 128.5 129 128.7 129.3 129.6 130.1 129.7 129.6 129.3 129.4 128.7 128.6 127.6 127.7 127.9 126.7 126.9 126.5 126 125.8 125.3 124.6 124.6 123.7 124.4 123.7 123.7 123 123.6 123.2 123 122.9 123 123 123.8 124.7 126.1 127.8 129.4 130.9 133.1 135 137.2 139.2 141.7 144.2 147 149.3 151.8 154.1 156 157.6 159.2 160.6 162.1 162.5 163 163.7 164.2 164 163.3 161.8 161.2 160.2 158.7 157.2 154.4 152.7 149.9 148 145.5 143.4 140.8 137.8 136 133.9 132.1 129.5 127.7 126.3 125.4 124 123.3 122.9 122.3 122.9 122.5 124.2 124.4 125.5 127 128.6 130.5 132.6 134.7 137.4 140 142.2
144.9 147.1 149.8 152 154 156.5 158.3 159.8 161.5 162.8* 163.3* 164.1 164.9 164.8 164.8 164.7 162.9 162.3 160.7 159.7 157.6 155.1 153.7 151.1 148.6 146.2 143.8 140.9 138.6 136.7 133.7 131.6 130 127.7 126.3 125.1 123.7 123 122.3 122.2 122.3 122.3 122.4 122.4 122.6 122.1 122.5 123 122.5 122.6 122.8 122.7 123.1 123.1 123.1 123.5 123.7 123 123.4 123.5 123.2 123.9 124.4 124 124.2 123.2 123.7 123.4 124 123.7 123.6 123.8 123.8 124 123.8 123.6 122.7 123.5 123.1 122.5 122.9 122.6 122.6 122.8 122 122.5 122.6 121.8 122.5 121.9 121.8 122.3 122 121.4 122.1 123 123.4 124.5 126 127.6
129.1 131 133.5 136 137.2 140.5 143.1 144.9 148 149.5 152.4 154.7 156.6 157.1 159.4 160.4 161.8 162.9 163.1 163.7 162.6 162.5 161.9 161.4 160.4 158.3 156.7 155.4 152.7 151.1 148.4 146.3 144.5 141.4 139 136.4 134.5 132.6 130.3 127.9 126.7 125.6 123.6 122.9 122 121.7 121.4 121.5 122.4 123 123.4 124.9 126.5 128.1 130.4 132.3 134.7 136.5 139.1 141.6 144.1 146.5 148.7 151.2 153.9 155.2 156.7 158.9 159.9 161.6 162.5 163.3 163.2 162.7 163.4 162.7 162 160.6 159.1 157.7 155.3 154.2 151.6 149.4 147.4 144.6 142.6 139.8 138.2 135.6 133.1 130.9 128.9 126.9 124.9 124 122.9 122.1 121.7 120.9
121.1 121.3 121.4 122 122.6 122 122.5 122.6 122.9 123.7 123.6 124 124.2 124.4 125.3 125.3 126.1 125.6 126.4 127.1 126.6 127.2 127.7 127.5 127.3 127.5 127.7 127.4 127.4 127.4 126.9 127.6 126.7 126.6 126.3 126.4 125.6 125.9 125.5 124.8 123.8 123.5 123.4 123.2 123 122.8 122.3 121.9 121.8 120.9 121.7 120.8 120.6 120.9 121.2 121.3 122.3 123.3 124.7 126 127.4 129.4 131.8 133.4 135.7 137.4 140.5 143.4 145.4 147.4 150 152.1 154.1 155.2 156.8 158.7 159.8 160.7 160.7 161.8 162.2 161.8 161.8 160.4 159.3 158.6 156.9 154.2 152.6 151.1 148.7 147.1 144.8 142.3 139.4 137.1 135.1 132.6 130.8 128.7
127.1 125.3 123.7 121.9 121.5 120.9 121.1 120.4 120.9 121.7 122.6 123.7 124.8 126.7 127.8 130.2 131.5 134 136.6 139.1 141.2 143.5 145.8 147.8 150.1 153.3 154.3 156.1 157.7 159.5 160.6* 161.4* 161.8 162.4 162.1 162.3 162.2 160.6 159.9 158.3 156.8 154.8 153.3 151.1 149.3 147.3 143.9 142.1 139.1 136.8 134.2 132.5 130.6 128.2 126.5 124.6 123.4 122 121.5 120.3 121.3 121 120.4 120.5 120.5 120.7 120.8 121.3 120.7 120.3 121.1 121.2 120.9 121.5 121.3 121.2 121.5 121.2 121.6 122.3 122.2 122.1 122 122.1 121.7 122.1 121.9 121.9 122.6 121.9 122.1 122.1 122.3 121.8 122 121.9 121.6 121.4 121.2 121.7
121.1 121.6 121.6 120.8 120.6 120.5 120.6 121 120.3 120.2 119.9 120.4 120.5 120.8 120.4 120.3 120.6 122 122.4 123.3 124.2 125.7 127.5 129.4 131.6 133.4 136.4 137.9 140.7 143.1 145.5 147.9 149.8 151.8 154.1 155.7 156.9 158.4 158.9 160.2 160 161.3 160.7 160.9 160.2 159.1 158.5 157.5 155.2 154.3 152 149.5 147.6 145.5 143.3 140.4 138.2 136.1 133.8 132.1 129.7 127.8 125.5 124 122.6 121.8 121.2 120.9 120.4 119.8 120.3 121.5 121.6 122.8 123.5 125 126.9 128.9 131.2 133.1 134.9 138.5 140.2 142 145.4 147.4 149.3 151.4 153.5 154.4 157 158.1 159.3 159.8 160.4 161.4 160 161.1 160.6 159
158.4 157 155.6 153.7 151.8 150.2 147.9 145.9 143.6 140.8 139.3 136.8 133.5 131.7 129.5 127.8 125.6 124.8 122.8 122.4 120.6 120.8 120 120 119.9 119.9 119.6 120 120 120.4 120.6 121.2 121.4 121.5 121.4 122.6 122.4 122.9 123.5 123.7 124 124.4 124.1 125.1 125.1 125.6 125.5 125.5 126.2 125.8 126.1 126 126 125.9 125.7 125 125 125.2 124.5 124.1 123.9 123.9 123 122.8 122.4 121.9 122 121.3 121.1 120.9 120.7 120.4 120.3 119.6 119 119.8 120 119.4 119.6 120.2 120.3 121.3 122.3 123.9 125.3 127.5 128.7 130.8 132.7 135.4 137.6 139.8 142.4 144.2 146.2 149.4 150.7 152.3 154.5 155.7
156.6 158 158.9 159.4 159.3 159.8 158.8 158.4 157.8 156.3 155.5 154 152.4 150.4 148.9 145.8 143.8 141.5 139.4 137.2 134.5 132.8 130.8 128.4 126.1 125 123.5 121.8 120.8 120 119.1 119.4 119.5 119.5 119.7 120.7 121.7 123.5 124.3 126.2 127.8 130.3 131.9 134.5 136.5 139.2 141 143.7 146.3 148.4 150 153 154.2 155.6 156.9 157.9* 159.5* 160.1 160.6 159.9 159.5 159 158.5 157.9 156.5 154.9 153.9 151.8 150.1 148.2 145.4 143.2 141.4 138.2 136.1 133.6 131.6 129.4 127.6 125.6 124.4 122.3 121.3 120.5 119.3 118.9 118.9 118.8 119.1 118.7 118.5 119.2 118.8 118.9 119.1 119.6 119.5 119.4 119.5 119.4
120.1 120 119.6 120.2 119.6 119.8 119.9 120.7 120.8 120.3 120.2 120.8 120.2 120.9 120.1 120.7 120.1 120.8 120.3 120 120.2 119.4 120 120.1 120.5 119.4 120 119.9 119.6 119.2 119.3 118.9 119.1 118.6 118.7 118.9 118.5 118.3 118.6 118.7 118.8 118.7 119.2 119.1 120.2 120.3 122 123.4 125.2 126.2 128.9 130.3 132.4 134.2 137.3 139.1 141.8 143.9 146.2 148.1 149.8 151.7 153.5 155.1 155.9 157.4 157.3 158 158.8 158.7 158.9 158.1 156.7 155.6 154.7 153.2 151.7 149.5 147.5 145.4 143.4 140.9 138.8 136.7 134.2 131.7 130 128.1 125.7 124.1 122.2 121.1 119.9 119 118.6 119 118.7 118.3 119 119.6
120.5 121.1 123 124.3 126.3 128.3 129.3 131.8 134.9 137.5 139.7 141.3 143.8 146.3 148.1 149.5 152.2 153.4 155 155.7 156.9 158.3 158.3 158.8 159.1 158.3 157.7 156.8 156.1 154.7 153.2 151.9 149.7 147.9 145.2 143.1 141.1 138.4 135.9 134 131.6 129.8 128.1 125.6 123.7 122.4 120.9 119.8 119.5 118.7 118.3 118 118.3 118.1 118.7 118.3 118.5 118.9 119.6 118.7 119.6 119.4 119.6 120.3 121.1 120.6 121.4 122.4 122.5 122.3 122.9 123 123.1 123.2 124 123.6 123.9 123.8 123.5 123.9 124.5 123.5 123.7 123.9 123.5 123.1 123.1 122.7 122.3 121.7 121.5 120.8 121 120.5 120.1 119.4 119.4 118.7 119.1 118.3
118.7 118 118.3 118.1 118.1 117.7 117.1 118 118 118.4 119.4 120.9 122.3 123.7 125.5 127.5 129 131.2 133.3 135.5 137.8 140.1 142.1 144.4 146.7 148.3 150.3 151.5 152.9 155 155.4 156.6 156.1 156.3 157 156.8 155.7 155.8 154.9 153.3 152.3 150.7 148.8 146.7 145 142.6 140.4 137.9 136.1 134.2 131.5 129.3 127.1 125.5 124.1 122.2 121.1 120.1 118.6 117.9 117.8 117.4 117.2 117.8 118.5 119.5 120 121.6 123.2 123.9 126.8 128.5 130.2 133.4 135.2 137.5 140.4 142.3 143.9 146.3 148.9 150.6 152.4 153.5 155.1 155.7* 156.7* 157.6 157.8 158.1 157.7 157.4 157.3 156 155 152.9 151.6 150.3 147.6 146
143.8 142.1 138.9 137 134.8 132.6 129.9 128.6 126.5 124.8 122.9 121.5 119.9 118.8 117.7 117.7 116.9 117.5 117.3 117 117.2 116.7 117 117.1 116.9 117.3 117.4 117.4 117.4 117.4 117.2 118.1 117.9 118.5 117.8 118.1 118.5 118.8 118.8 118.8 118.1 118.7 119.2 118 118.7 119.3 118.3 118.7 119.1 118.7 118.5 0.2 -0.1 0.2 -0.1 0.2 -0.3 -0.1 0 -0.7 0.3 -0.1 -0.2 -0.4 -0 -0.3 0.2 0.5 -0.2 -0.2 -0.1 -0.1 0.1 -0.6 0.1 -0 -0.2 -0.5 0.3 0.3 0.1 0.2 0.2 0 0.2 -0.3 0.2 -0.8 0.3 0.5 0.3 -0.3 -0.1 0.2 -0.3 0.1 -0 0.4 -0.2 -0.2
0.2 0.3 -0.1 -0.4 -0.4 -0.5 0 -0.3 -0 -0.4 -0.1 0.2 -0.3 0.3 0 -0.3 -0.1 -0 -0.3 -0.2 0.1 -0.6 0.7 0.3 0.4 0.7 0.2 -0 -0 0.2 0.4 -0.3 0.5 -0.1 -0.3 0.4 -0.2 0.2 -0.4 0.2 -0.2 0.4 -0.5 -0.2 -0.3 0.1 -0.3 -0.1 -0 -0.1 0 0.1 -0.5 0.3 -0.3 -0.3 0.5 -0.2 -0.1 0.2 -0.2 -0.1 -0.1 -0.1 -0.4 0.3 -0 0.2 -0 -0.2 0.3 -0.2 0.3 -0.2 -0.2 0 0.7 0.3 0 0.1 0.3 -0.2 -0.6 -0.3 -0 -0.2 -0.1 0.4 -0.1 -0.2 0 0.4 0.5 0.2 -0.1 -0.1 -0.4 -0.2 0.3 0.2
0.1 -0.3 -0 -0.2 0.4 -0 -0 -0 -0 0 -0.2 0.1 0 0.3 0.2 0.2 -0.2 -0 -0.7 -0.3 -0.1 -0.7 0.3 0.3 0 0.7 -0.5 0 0 -0.2 0.4 0.3 0.1 -0.3 0.1 0 0.1 -0.4 -0.3 0.3 0 -0 -0 -0.8 0.4 -0.5 -0.4 0.2 0.4 0.3 -0.2 -0.3 0.2 0.1 -0.6 0.4 -0.6 0.1 0.1 0.2 0 0.2 0.1 -0.3 -0.2 0.4 -0.6 0.2 -0.2 -0.5 -0.3 0.1 -0.8 0.3 0.4 -0.1 -0.1 0 0.3 -0.3 -0.2 0.1 -0.5 0.1 -0 0.2 -0.4 -0 0.1 0 -0.3 0.3 -0 0 0 0.2 0 -0.2 0.2 -0
