-0.5 0.1 0.6 0.8 0.6 0 0.2 -0.1 -0.7 -0.2 0.5 0.1 -0.2 -0.5 -0 -0.3 0 0.2 -1.1 -0 -0.7 -0.5 -0.6 0.6 0.3 0.2 -0.4 -0.7 -0.2 0.1 -0 0.3 -0.2 0.9 0.3 1 0.1 -0.1 -0.4 0.4 0.5 0.1 0.2 -0.1 -0.2 -0.1 -0.9 -0.5 0 0.1 0.5 0.3 0.2 0 -1.1 0 -0.4 0.2 -0.1 -0.2 -0.3 -0.1 -1 -0.8 0.6 0.2 -0.2 -0.2 -0.2 1.6 0.3 -0 -0.3 -1.2 0.1 0.7 0.5 0.1 -0.3 -0.6 0 -0.2 -0.6 0.8 -0.5 -0.3 -1.2 0.8 -0.1 -0 0.1 -0.4 -0.3 0.1 -0.4 0.2 0.6 0.4 0.7 0.5
0.9 0.1 0.2 -0.5 -0.1 -0.4 -0 -0.5 0.2 1.3 -0.4 0.3 0.3 -0.4 -0.2 -0.3 0.2 -0.3 1.3 0.4 0.6 1.1 0.7 -0.1 0.2 0 0.1 0.5 -1 -0.8 -0.2 0.2 -0.3 -0.1 0.5 0.3 -0.1 -0.2 -0.7 0.2 0 -0.5 0.2 -0.2 -0.2 -0.8 0.4 -0.4 0.1 0.1 -0.3 -0.1 -0.1 -0.2 0.1 -0.3 0.3 0 -0.6 0.2 -0.2 0.2 -1.2 0.1 -1.2 -0.3 1.6 0.3 0.5 -0.4 -0.6 -0.1 0.2 -0.1 -0.4 -0.5 -0.2 0.8 -0 -0.2 -0.2 -0.5 -0.7 0 0.6 0.2 -0.7 0.7 0.1 0.9 -0.1 -0.7 0.1 -0.1 -0.6 -0.4 -0.2 -0.5 0.3 0.1
-0.2 -0.2 0.4 0.2 -0.6 0.1 0.9 0.1 -0.4 0.8 1.2 0.1 -1.2 -0.7 0.9 -0.1 0.4 0.3 0.1 0.9 0.1 0.3 0.2 0.2 1.3 -0.5 -0.6 0.6 -0.6 0.1 -0.5 0.5 0 0.4 -0.3 -0 -1.1 0.4 0.2 0 0.1 -0.2 -0 1 -0.3 -0.2 0.4 0.1 -0.3 0.9 0.9 -0.1 0.9 -0.7 0.8 -0.8 0.2 -0 -0.2 0.3 -0.5 -0.4 -0.5 0.8 -0.3 0.2 -0.1 0.5 -0.5 -0.4 -0.3 0.1 -0.4 0.3 0.3 0.6 0.3 0.7 -0.1 -0.2 -0.3 -0.3 -0.6 0.2 0.1 -1 -0 -0.3 -0.4 -0.1 0.6 0.1 -1 0.2 -0.4 0.8 -0.2 -0 -0.1 -0.4
-0.2 -0 1.1 0.1 0.3 0.1 0.1 0.2 0.7 -1.5 -0.3 -0.4 0.5 -0.4 0.5 0.6 -0.3 0.3 -0.2 0.4 0.3 0.6 0.4 -0.5 0.8 0 0.6 0.1 0.5 -0.6 0.7 -0.5 -0 0.3 -0.7 0.2 0.1 0.4 -0 -0.5 -0.5 -0.4 0.1 -0 0.3 0.8 -0.1 -0.2 0.2 0.3 -1 -0.3 0.1 0.3 -0.2 -0.5 1.1 -1.5 0.7 -0.3 -0.2 0 0.2 -0.5 -0.7 0.2 0.6 -0.1 1.1 -0.6 0.4 0.2 0.7 -0.6 0.3 -0.1 -1.1 -0.2 -0.7 -0.2 0.3 -0 0.9 0.3 -0.3 -0.2 0.2 -0.4 0.3 0.3 0.5 0.1 0.1 -0.5 0.1 -0 0.1 0.2 -0.3 -0.2
-0.3 -0.5 -0.8 -0.5 0.3 -1.1 0.3 0.4 0.5 -0.1 -0.1 0.6 0.4 0.9 -0.1 -0.2 0.6 -0.1 -0 0.7 0.4 -0.1 0.3 0 0.6 0.2 -0.4 0.9 0 0.1 -0.3 0.1 -0.1 0.3 0.3 0.6 0.4 -0.2 -0.3 -0.3 0.5 -0.3 0.8 0.2 0 0.2 1 0.1 -0.1 -0.5 -0.7 -0.3 0.7 0.4 -0.3 -1.2 0.6 0.2 -1 -0 -0.5 0.6 0.4 -0.3 -1.1 -0.1 1.3 0.3 -0.2 0.5 -0.2 0.9 -0.8 -0.2 0.8 0.6 0.3 -0.7 0.1 0.4 -0.2 0.1 0.5 -0.1 0.3 -0.1 -0.5 -0.7 -0.3 -0.4 0.5 0.1 -0.9 0.8 1.2 -0.2 0.3 -0 0.4 0.1
677 667.5 658.1 649.4 640.5 632 623.7 616.9 607.9 600.5 590.9 583.8 576.8 569.5 561.7 553.9 546.2 539.9 531.9 525.8 518.5 511.6 504.8 497.6 491 485.1 478 471.3 465.6 458.9 452.2 444.7 439.5 432.7 425.4 419 413.2 406.8 399.5 392.5 387.1 379.7 373.8 366.8 360.1 353.4 347.8 340.3 334 327.1 322 314.6 307.6 301.8 294.8 289.4 282.8 278.1 272.3 267.1 260.1 254.4 248.5 244.5 239 235.2 231 224.8 221.2 218 212.6 209.1 206.7 203.2 199.1 197.4 194.5 192.3 190.3 189 186.9 184.4 184.3 182.8 181.8 180.4 179.8 179.8 180.4 179.8 179.8 180.2 180.7 180.9 181.8 181.7 183.6 185.1 185.9 187.8
189.2 189.5 190.4 192.5 193.2 195.7 196.6 198.3 199.1 200 202.2 202.3 203.3 204 204.2 204.6 204.2 204.9 204.8 203.6 202.5 202.2 201.6 200.2 198.4 195.9 194.5 191.9 189.9 187.1 183.6 181.1 178 175.2 172.3 167.3 164.3 160.9 157.5 154.1 151.7 147.9 144.3 141.5 138.3 135.1 132.6 130.3 128.2 124.9 123.4 121.6 120 118.2 117 115.4 114.8 114.4 113.9 114.3 113.9 114 114.2 115.2 115.2 117.6 117.3 118.9 120.6 122.2 124.2 124.8 127.7 129.2 132.7 133.2 136.5 139.2 141.2 143.7 146 148.6 151.2 152.9 155.6 157.1 159.5 160.1 163.1 164 165.3 166.8 166.3 166.7 166.2 168 167.5 167.7 166 165.1
163.6 162.1 160.4 158 155.7 153.5 150.6 149.2 145.3 142.7 139.9 136.7 134.8 131.3 128.7 124.6 122.1 118.7 117.8 114.5 112.8 111 107.8 107 105 103.9 102.6 101.8 100.7 99.4 99.4 99.6 99.6 99.4 100 101 102.4 102.8 103.6 105.4 106.3 108.7 109.6 112.7 114 117.2 118.7 121 123.8 126.1 128.8 132.3 134.3 136.8 138.1 142.2 144.3 146.2 147.9 149.8 152 154.1 155.8 157.1 158.2 158.9 159.3* 159.1* 160.9* 160 159.6 158.2 156.6 156.7 154 151.9 151 149.2 146 143.7 141.4 138.5 135.6 133.1 130.3 126.7 124.2 121.6 119.2 116.2 113.4 111.3 108.5 106.8 105.5 103.2 101.8 100.5 99.1 97.6
97 97.3 96.4 95.6 97.1 96.4 96.4 98.8 98.9 99.6 101.2 102.5 103.4 105.8 107 108.9 110.6 113.7 117.1 117.8 120.6 123.8 127 128.6 131.5 133.8 136.4 139.6 141.3 144.4 146.6 148.1 149.8 152 153 154.6 156.1 157.1 157.6* 157* 157.9* 158.2 158 157.1 154.7 153.9 152.7 150.7 148.4 146.6 145.2 142.3 140.1 137.4 135.4 131.7 129.4 125.9 123.2 119.7 117.5 114.7 113 110.1 108.2 106.1 104.2 101.5 101.3 98.7 98.3 97.8 96.3 97 96.1 95.5 95.2 95.3 96.6 97 98 99.2 99.9 101.4 103.3 104.2 106.3 108.2 110.8 112.7 115.5 117.4 119.6 122.7 125.1 127.5 130.7 133.2 135.4 138.4
140.8 143.2 145.6 147.5 149.9 151.5 153.4 154.4 155.5 156.4 156.9* 157.3* 157* 157 156.8 155.8 155.4 154.2 153.1 151.1 148.3 147.2 145 142.3 139.3 137 134.6 131.7 128.7 125.8 123.3 119.9 117.5 114.6 112.4 109.1 108.5 105.9 104.6 101.7 101.2 99.8 98.1 96.8 96 95.2 95.7 96.2 95.5 95.5 95.5 96.9 98.2 98.7 100.3 101 101.6 104.5 107.2 107.4 112.2 113.8 114.8 117.9 120.3 123.4 124.7 127.5 129.9 133.1 135.4 138.1 140.7 142.7 146.6 147.7 150.2 151.8 153 153.8 155.2 156.2 157.3* 158.5* 157.6* 156.6 156.9 156.4 155.6 153 152.5 151.7 149.9 148.1 144.7 142.2 139.6 136.4 133.8 131.9
129.5 125.6 121.9 120.6 117.1 114.4 111.8 109.9 108.1 105.3 103.6 102.3 100.2 98.6 97.9 97.2 96.1 95.1 95.2 95 95.9 95 96.1 96.4 97.4 99.1 101 101.1 102.7 104.5 106.2 107.7 109.5 112.1 114.8 117.3 119.4 121.3 125 127.3 129.9 133.3 136.4 138.2 141.1 141.7 146 146.8 149.1 151.8 152.8 154.1 156.7 157 157.9* 158* 157.3* 157.8 156.4 157.2 155.4 154.2 153.1 150.9 149.7 146.8 145.5 142.2 139.2 138.7 135.4 131.9 128.4 126.2 123.3 120.4 118.5 115.2 113.5 110.5 109.2 105.6 104.1 102.5 100.2 99.1 98 97.6 96.4 96 94.8 95.4 94.4 95.9 95.1 96.9 97.3 97.7 99.1 100.9
101.9 103.1 106.7 107.6 110.5 111.9 113 117.2 119.2 121.7 124.9 126.6 130.1 132 134.6 137.1 139.3 141.8 144.2 147.5 149.2 150.8 153 153.4 155.1 156.2 156.6* 157.4* 157.8* 158.1 156.4 155.8 155.2 154 153.1 151.6 149.6 147.9 145.1 142.8 140.2 137.7 135.6 132.5 130.1 126.6 123.7 120.7 117.8 116 113.9 110.5 108.7 106 104.5 102.8 100.9 99.6 98.3 97.9 96.3 96.1 94.5 95.8 94.5 95.1 96.5 96.4 97.9 97.8 99.5 99.9 102.6 103.6 105 108 109.8 111.9 114.2 116.2 118.4 121.6 123.2 125.9 128.9 132.5 134.9 137.1 139 142.4 145.1 145.8 148.2 150.5 152.6 152.8 155.2 155.3 156.5* 157*
157.2* 157.4 157.1 155.8 155.7 155.7 153.7 152.1 150.4 148.6 145.6 143.9 141.3 138.5 136.1 132.8 130.1 128 124 122.1 119.8 116.6 114.2 111.5 109 107.5 104.9 103 101.9 100 98.8 98.3 97.1 95 96.8 95.1 95.2 96 96.1 96.6 96.7 97.1 99.4 100.1 100.6 103.7 105 106.5 108.2 111.5 114.1 116 118.7 120.2 123.7 126.3 129.1 132 133.8 136.6 138.6 141.5 144 145.8 148.4 150.4 151.2 153.6 155.2 155.7 156.8* 157.1* 156.6* 157.8 157.8 156.4 157.8 156.2 153.5 153.1 150.9 148.9 145.9 144.8 141.9 138.8 136.6 134.6 130.8 128.4 125.6 122.8 120.6 117.7 115.5 111.9 109.5 107.1 105.4 104.2
101.1 100.9 99.5 97.7 96.8 97 96.8 94.7 96 95.1 95.8 95.5 96.5 97.2 98.9 99.7 101.2 101.8 104.7 105.9 108.1 110.3 113 114.4 117.6 120.2 122 125.4 127.5 130.7 132.1 135.5 137.6 140.7 142.1 146.1 147.5 148.7 152 153.2 153.6 155.8 156.2 157.1* 156.8* 157.5* 157.9 157.8 156.6 155.7 154.9 153.2 151.4 149.8 147 146 142.1 140.2 137.9 134.7 132.7 128.8 126.2 122.5 121.1 118.6 114.9 112.9 111 108.3 106.1 105.1 102.6 100.4 100 98.4 96.3 96 95.2 95.1 95.3 94.4 95.3 95.7 96.2 96.6 97.5 99.1 100.6 101.7 103.9 105.3 107.8 108.6 112.3 114.2 116.6 118.5 122.1 125
127 130.9 131.3 135.6 137 139.6 142.2 145.1 147 148.7 150.4 152.5 154.4 154.9 155.8 157.3* 158* 158.1* 157.3 156.7 157.5 155.3 154.7 153.9 152.7 150.7 148.2 145.9 143.6 140.3 139.4 136.1 133.4 129.6 127.5 125.2 122.3 119.4 115.7 113.5 111.2 109.9 107.8 104.7 103.3 101.9 100.1 98.6 97.1 96.7 96.3 96.1 95 95.5 95.6 94.9 96.1 96.7 97.8 98.2 98.8 101.4 101.9 104.5 106.6 108.4 111 112.7 114.8 117.7 120.2 122.8 124.8 128.1 130.7 134.3 135.5 138.6 141.2 143.7 145.4 148.3 150.5 151.3 153.4 154.9 155.8 156.5 158.1* 157.3* 158* 157.4 157.5 156 155.2 154.5 152.4 151.8 149 148.4
145.1 141.4 139.5 136.5 134.5 132 129.5 126.5 123.7 120.2 117.4 115.1 112.1 109.4 107.9 105.4 104.4 101.9 101.5 99 97.9 96.3 95.9 96 94.9 95.8 95.4 95.1 95.4 96.4 97.1 98.5 99.7 100.2 102.3 103.5 105.6 106.9 110.2 111.7 114.1 116.8 119.3 120.8 124.9 127 129.4 131.8 135.2 137.7 139.4 142 144.6 146.8 148.4 150.8 153.2 153.4 155.6 155.9 156.9* 156.8* 158.1* 157.4 157.3 156.3 155.7 155.2 154 152.3 149.2 147.8 146.6 144.7 141.4 137.8 135.4 133.2 129.6 127.1 124.8 121.9 119.9 116 114.3 111.2 108.8 107.9 105.3 102.7 101.1 100.1 98.8 97.8 96.5 96.2 94.8 94.7 94.7 95.1
95.6 96.6 97 98 99.1 100.6 101.3 102.7 104.9 106.9 108.8 111.7 112.8 115.3 117.3 120.8 123.2 125.2 128.4 130.6 133.4 136.8 138.1 140.7 143.8 146.1 147.9 150.8 152.3 153 154.4 155.5 157 157.5* 157.1* 158.3* 158.2 157 156.3 154.3 154.5 153.2 151.9 150.1 146.6 144.8 142.9 140.1 137 134.4 131.4 129.3 125.5 123.3 119.8 118 114.8 113.8 109.8 107.9 105.3 104.1 101.6 101 99.4 98.1 96.7 96.4 95.8 95.4 95.1 94.9 95.2 95.5 96.5 97.5 97.9 98.4 99.9 102.2 103.5 105.2 106.8 109.6 112.2 113.9 115.5 118.7 121.9 124.5 126.2 128.8 132.7 134.6 136 138.2 142.3 144.2 146.1 148.2
150.6 151.7 153.6 155 156.2 156.8 156.6* 157.9* 157.9* 158 156.9 156.1 153.8 154 152.3 151.5 148.2 146.5 142.8 141.8 139.6 137 133.6 131.2 127.7 126.3 122 119.9 117.2 114.4 111 109.1 107.9 105.4 103.2 102.5 100.1 98.9 98.4 97.6 95.1 95.1 95.3 94.6 94.7 95.7 95.5 96.5 97.1 98.6 99.1 101.5 102.3 104.2 105.1 107.3 110.9 112 114.9 116.9 119.8 121.7 124.6 127.9 130.8 132.4 135.1 137.5 140.3 142.4 144.2 147.5 149.9 151 152.3 154 155.9 156.9 157* 157.5* 157.6* 158.2 158.2 156.3 155.9 155.3 153.4 152.1 150.1 148.5 146.1 144.2 141.8 138.7 135.6 132.5 129.6 127.8 124.7 121.6
119 115.9 113.8 110.5 108.7 107 104.3 103.5 101 99.5 98.5 97.9 97.2 95.9 95.5 94.9 95.8 95.5 95.2 95 95.4 97.8 98.9 99.6 101.2 103 104 106.4 108 110.5 113.9 114.8 117.7 120.4 123.8 126.3 128.2 132.1 133.4 136 138.3 141.1 143.2 146.1 147.8 149.9 152.8 153.6 154.1 156.1 157.1 157.7* 157.9* 156.8* 157.8 158.7 156.7 155.3 154.8 153.4 151.5 149.9 146.7 144.6 142 140.4 138.7 133.9 131.5 129.3 126.1 122.7 120.5 117.6 114.8 112.7 110.8 108.2 106.7 104.1 101.9 100.1 100.1 98.5 96.8 95.8 94.9 95.2 94.5 95.3 95.7 94.8 95.3 95.9 97.4 98.2 99.7 101.3 103.3 104.1
106.8 109 110.9 113.8 116.3 117.6 120.5 122.6 125.5 128.6 131.9 134.1 136.7 138.8 141.2 143.9 146.2 148.7 150.2 152.8 153.5 156 157.3 157.2 158* 156.9* 157.9* 157.7 157.4 155.9 156.1 155.2 152.7 151.4 149.4 146.3 145 142.7 139.2 136.8 134.6 131.4 129.2 125.8 123.6 121.1 117.2 114.8 111.9 110 107.5 105.6 103.8 102.4 100.9 99.4 98.7 97.5 96.8 95.8 94.2 94.9 94.7 94.8 95.8 96.9 97.3 98.2 99.8 99.8 103 103.2 105.2 107.2 109.2 110.6 114.3 116.6 118.9 121 123.8 126.9 129.3 131.7 134.7 137.4 139 142.1 144.5 146.5 148.4 151.1 152.6 153.9 156.5 155.9 155.8 157* 157.8* 158.8*
157.7 156 156.6 156 155 152.4 150.5 148.6 147.6 143.8 142.5 140.3 136.4 134.9 131.2 129.1 125.9 122.7 119.7 117.3 114.8 112.3 109.8 108 105.6 103.4 101.8 100.4 99.7 98 96.9 95.4 95.5 95.1 94.6 95.2 95.1 94.9 95.9 97.4 98.6 99.3 101.7 102.4 104.5 105.9 107 109.3 111.9 114.7 116.2 119.3 121.5 123.9 127.2 130.1 133.1 135.5 137.1 139.7 142.8 144.2 147.2 149.3 150.9 152.1 153.6 154.9 156.8 157.3 157.2* 158.2* 158.7* 156.9 156.4 156.3 155.6 153.6 152.5 150.5 148.8 147 144.2 141.7 139.9 136.4 134 130.6 128.7 124.9 122.6 119.3 116.5 115.1 112.3 110 107 105.7 103.9 102
100.2 99.8 98.1 95.8 96.7 94.5 95.6 94.6 95.2 95.6 95.3 96.5 97.7 98.2 99.5 100.6 101.9 104 105.5 108.5 109 111.7 114.6 117.1 118.9 121.7 123.9 127.3 130 130.9 134.6 136.3 139.5 142.3 145 147 149.5 150.1 152.5 153.9 155.1 156.2 157.4 158.3* 157.1* 157.6* 156.7 157.1 157 154.7 154.5 152.9 151.1 148.9 146.7 143.8 142.5 138.7 136.1 133.6 130.4 129 125.3 121.9 119.4 117.5 114.4 112.1 108.7 108.3 105.8 103.1 101.5 99.4 99.5 98.6 96.7 95.9 95.1 94.9 93.7 93.4 95.3 96.4 96.6 96.5 97.2 99.5 100.1 102 103.6 105.5 108.3 108.8 111.6 114.7 116.9 119.7 121.9 124.6
126.1 130.5 132.2 134.6 136.7 139.7 141.4 145.6 147.4 148.8 150.2 151.4 154.9 154.7 155.5 158.3 157.5* 157.6* 157.5* 157.6 156.5 155.7 156.1 154.5 152.8 150.7 148.9 146 144 141.5 139.1 136.3 134.2 131.1 128.5 125.5 122.7 120 116.4 114.2 112.3 110.5 107.3 105.4 103.8 102.4 100.2 97.7 98.2 96.9 96 94.9 94.9 95.2 95 95.9 95.8 96.4 97.3 98.8 100.1 101 101 102.9 105 107.3 108.7 111.4 114.2 116.7 118.7 121.8 125.6 126.7 128.8 131.9 134.9 137.5 139.7 142.7 144.6 146.3 148.7 150.8 152.5 153.3 155.2 156 156.7 158* 157.9* 157.9* 157.5 156.7 156.4 155.9 154.5 152.7 151.1 148.2
146.7 144.6 141.6 140.7 137.1 134.1 130.7 127.2 126.6 123.8 119.9 117.3 114.7 113 110.2 108 105.8 103.4 102.1 99.2 99.1 97.7 96.7 96.5 95.3 95.1 94.6 94.9 95.7 95 95.9 97.6 98.3 100 99.8 101.9 103.1 105.3 107.1 110.5 111.8 113.2 116.9 118.8 121.3 123.7 125.9 130.3 132.1 134.2 137.4 139.5 141.8 144.5 145.8 148.5 150.6 151.4 153.6 154.9 155.8 157.4 157.6* 157.9* 157.4* 157.6 156.6 156.1 155.7 154.3 153.3 151.1 149.3 147.8 145.3 142.3 140 137.7 135 131.8 128.4 127 123.4 120.3 117 115.1 113 110.4 107.7 105.7 104.4 101.8 101.1 98.8 97.9 96.9 95.7 95.3 94.7 95.1
94.9 94.6 94.7 96.4 96.3 97.7 98.7 100.1 101.5 103.2 104.9 106.5 109.4 111.5 112.7 115 118.3 120.5 123.4 126.6 129.1 131 133.7 136.1 139 141.4 143.6 146.7 148.2 149.6 152.2 154.1 155.5 156 156.2 157* 158* 157.1* 157.6 157 157.5 155.4 154.5 153.2 151.9 150.2 148.7 145.4 142.7 139.9 137.8 135.4 133 129.9 126.6 124 120.8 118.1 116 112.3 110.9 108.5 106.1 104.4 101.6 101.2 99.3 98.5 97 96 96.5 95 95.1 94.3 94.8 96.2 96.3 97 97.5 98.6 101.1 100.8 103.3 104.5 106 109.1 110.2 113.7 115.4 117.5 120.6 122.8 124.7 128.6 130.1 133.3 135.9 138.4 141 143.3
146.6 147.7 149.3 150.4 153.4 155.6 156.1 157.2 158* 157.7* 158.7* 158.2 157.2 157.4 156.4 155.5 153.7 151.9 151.5 148.7 145.8 144 140.8 139.1 136.5 133.2 130.9 127.5 125.7 121.4 118.8 116.7 114.5 111.6 110.1 105.9 104.8 102.9 101.3 99.6 97.9 97.8 95.9 95.3 94.6 95.2 94.8 93.8 95.4 96 96.3 97.1 97.9 99.7 101.2 102.1 103.1 106.1 108.2 110.4 112.4 114.5 117.1 119.2 122.3 124.7 127.4 129.7 132.7 134.8 137.8 140.5 142.6 144.2 146.8 149.3 151.6 152.7 154.3 155.2 156.5 157.8* 157.7* 158* 158.7 158.4 155.8 156.3 155.7 154.7 152.2 151.5 149.3 147.4 144.6 142.5 138.9 137.4 134.1 130.6
128.4 125.9 122 120.6 118.3 114.4 112.4 109.5 108.2 105.6 103.3 101.9 100.4 98.3 98.1 97.4 95.2 94.9 95.1 95.8 94.8 94.6 95.2 95.8 96.1 98.1 99.3 99.6 101.5 103.6 104.7 106.5 109 110.5 113.4 114.9 118.2 120.9 123.5 126.5 128.9 130.8 134.9 136.8 138.9 141.6 144.2 146 148.4 150 151.8 153.3 154.8 157 155.8 157.9* 158.5* 158.6* 157.9 158.6 156.9 155.5 154.8 153.6 152.2 150.1 148 145.3 142.6 140.4 137.5 134.4 132.8 129.1 126.7 123.9 121.1 118.2 115.6 113.3 110.6 108.1 105.4 105 102.1 101.1 99.4 98.3 97.7 96.8 95.5 95.1 95 94.6 95 95.8 96.2 95.9 97.5 98.8
99.4 101.3 102.7 104 106.1 108.3 110.4 113 114.8 116.4 119.7 121.9 125.2 127.1 131.1 133.2 136 138.4 140.6 142.4 145.7 147.6 150.3 151.6 153.3 154.5 155.1 156 157.3* 157.3* 158.2* 157.9 158.5 157 156.7 154.5 153.3 153.1 151.1 149.5 147 144.3 142.1 139.1 137 133.3 131 128.9 124.8 122.1 119.8 117.1 113.9 112 109.5 107.7 105.2 104.1 101.4 101.2 98.2 97.7 96.2 96.8 95.4 95.3 94.1 94.8 95 96.3 95.6 97.5 98.1 99.6 100.6 101.4 103.7 104.8 107 110.1 111.9 112.9 116.9 119.1 121.8 123.2 125.6 129.8 132.2 134.9 136.5 140.4 141.4 143.9 146.5 148.5 150.7 152.8 153.5 155.2
155.9 157.4 156.9* 158.1* 158.5* 158.7 157.3 157.3 156.2 154.8 153.8 150.6 150.2 148.2 145.4 143.2 139.9 138.5 134.8 132.5 128.8 125.9 124.4 120.7 117.4 115.2 113.1 109.7 108.3 106.1 104.7 100.8 100.9 99.2 98.7 97.4 96.6 94.7 95.4 95.1 95.5 95.1 94.8 95.3 95.9 97.1 98.8 99.7 100.9 102.2 105.2 106 108.2 110.7 112.9 114.2 117.8 120.1 122.6 124.8 127.1 130.6 132.8 136.3 138.3 139.7 143.9 145.7 146.8 148.6 150.7 153.5 153.3 155.9 157.1 157.8* 157.1* 157.7* 157.3 158.1 157.6 155.3 154.5 154.2 152.6 150.6 149.1 146 144.5 141.7 139.2 136.4 134.5 130.9 128.9 125.6 123.6 119 116.7 114.5
111.9 110.7 107.9 105.7 104.1 101.6 100.6 99.4 96.7 96.2 96 96.4 94.8 94.5 95.6 94.5 95.5 96.1 97.5 97.9 98.9 100.6 101.5 103 104.6 107.1 110.1 111.2 113.2 117 118.3 121.4 124.2 126.4 128.7 131.8 134.3 136.4 139 142 144.3 145.7 148.8 150.5 152.1 153.7 155.9 156.1 157.4 158* 158.1* 158* 158.4 157 156.8 157.4 155.3 153.7 152.4 150.2 148.2 146.1 143.7 141.1 138.4 135.4 132.9 130.2 127.5 124.3 121.6 118.8 116.2 113.8 111.1 108.8 107.1 105.1 103.2 100.7 99.8 98.7 97.6 96.8 95.3 94.7 94.6 94.6 95.2 94.5 96.6 95.6 97.1 98 98.5 100.8 102.2 104.7 106.3 107.6
109.3 112.4 114.1 117.2 119 121.7 124.5 126.7 129.1 131.9 134.6 138.3 140.4 142.3 144.5 146.7 149.8 150.1 151.9 154.4 155.4 156.1 157.5* 158.4* 158.4* 159.3 158.2 158.1 157.1 156.3 154.2 152.1 151.1 149.1 147.1 143.9 142.8 139.5 137.2 135.3 131.8 129.2 126 123.4 119.8 117.9 114.8 111.9 110.3 109.1 106.1 103.8 101.1 100.8 99 98 95.9 96 95.9 95.6 94.5 95.4 95.1 95.1 96.1 96.3 97.7 98.2 98.2 100.8 102.5 103.9 106.8 108.3 110.5 113.3 114.8 117.2 119.4 123.1 124.6 127.8 130.5 132.6 136.4 138.4 140.5 142.4 145.8 148.3 150.4 150.9 153.3 154.5 156.2 155.5 157* 159* 158.8* 157.7
157.2 157.2 157.5 156.5 154.2 152.8 150.5 149.1 146.9 143.7 142.4 139.8 136.3 133.4 131.3 129 125.9 123 120.9 116.7 114.6 112.6 110.1 107.8 105 103.3 101.8 100.3 98.3 97.4 96.8 96.2 95.2 95 94.6 95.4 94.6 96.3 94.8 97.1 97.9 99.8 100 101.7 103.1 105.2 107.1 108.3 110.6 113.3 116.3 118.6 120.6 123.4 125.1 128 131 134.3 136.3 138.7 141.1 143.4 145.5 148.4 149 152.1 153.5 154.9 156.6 157.5 157.7* 158.7* 157.7* 158.2 157.9 157.5 155.8 154.8 153.6 152.7 150.3 148.3 146 143.9 141.9 138.1 137 134.1 130.6 128 124.5 122.9 120.2 117.5 113.6 112 108.9 107.4 104.7 103
101.4 100.3 98.6 97.8 96.6 95.2 95.4 93.9 93.4 95.4 95.2 95.7 95.8 96.8 99.3 99.3 99.6 103.1 103 103.7 106.5 109.5 111.7 113.6 116.4 118.9 121.4 123.4 125.6 129.4 131 133.9 136.3 139.7 141.9 144.3 146.2 148.1 151.6 152.6 154.3 155.4 156.2 157 158.7* 157.9* 158.1* 157.7 157.8 157.2 155.6 154.6 153.4 151.5 149.8 148.2 145.9 144 141.2 137.8 136.4 132.8 130.8 127.8 124.6 121.7 119.5 116.8 114.1 112.2 109.7 106.3 103.9 102.2 102 100.2 98.8 97.1 96.3 96.1 94.9 94 94.4 94.7 95.7 95.5 95.9 96.4 98.3 98.5 100 101.4 102.7 105.4 107.1 110.2 111.1 113.7 116.5 118.4
121.3 123.5 125.9 129.5 132.2 133.7 137.4 139 142.1 144.7 146.8 148.5 150.5 151.5 154.5 154.7 156.6 157.2 158.9* 158.1* 158.1* 158.1 157.8 157.1 157 155.2 153.4 152.6 151 148.1 146.7 143.5 140.7 138 136.2 132.8 130.6 127 124.8 122 119.2 116 113.7 111.4 108 107.2 104.1 102.9 101.5 100.1 99.2 96.1 96.2 94.8 94.6 94.7 94.7 94.6 94.6 95.3 95.7 97 98.1 98.4 100.7 101.8 104 104.5 106.8 109.4 111.5 113 115.9 119.1 121.2 124.4 126.3 128.9 131.6 134.5 137.5 140.1 142 143.9 146.6 148 150.9 151.6 153.5 155.9 157.3 157.1 158.2* 158.1* 157.9* 158.7 157.6 157 156.1 155.3
153.7 152.5 150.5 147.3 144.8 143.6 140.9 137.7 136.3 133 130.1 126.8 124.2 122 118.3 116 113.6 109.7 108.7 106.3 104.7 102.5 101.2 99 98.5 97.2 96.4 95.5 95.1 94.6 95.8 94.9 95.7 95.5 95.8 95.6 97.2 99.8 99.4 102.2 104.4 105.5 107.7 109 111.8 113.9 115.7 118.8 121.3 124 127 128 131.6 134.6 136.4 139.8 142.2 144.1 146.7 148.7 150.5 153 153.8 155.4 155.4 156.7 158.3* 157.7* 158.9* 158.5 158 157.2 156.1 156.1 153.1 151.7 150.2 147.8 146.4 143.8 141.2 138.1 136.8 133.3 130.7 127.2 123.7 122.4 119.1 116 114.9 110.9 108.7 105.8 103.8 103.6 101.1 99.7 98.3 98.4
96.1 95.5 95.4 94.8 94.2 94.7 95 95.8 96 97.2 97.6 99.2 99.7 101.3 103 105.7 106.8 108.7 111.3 114 116.3 118.3 120.3 124.3 126.1 129.3 131.1 134.7 137.1 139.7 141.9 143.6 145.8 148.1 150.7 152.4 153.9 155.6 156.5 157.4 158* 158.7* 158* 158.2 158.1 157.6 155.3 154.9 154 151.9 150.8 148.8 145.9 143.2 143.1 138.4 136 133.8 129.6 128.1 124.8 122.1 119.6 116.2 113.8 112 109.3 106.6 105.3 103.1 101.6 99.9 97.9 96.9 96.6 96 94.6 95.1 94.9 95.4 94.6 95.3 95.6 96.2 98.1 98.2 99.9 101.8 103.8 104.8 106.6 108.9 111.3 113.6 115.6 117.9 121 123.8 125.6 128.7
131 133.4 137 139.1 141.8 143.7 145.9 148.7 149.7 152.3 153.9 155.6 154.9 157 158.1* 158.2* 158.5* 158.6 157.5 158.1 157.3 155.8 152.8 153 151.3 147.7 146.4 143.5 142.1 139.4 136.2 133.3 129.8 128.4 125.1 122.8 120.2 116.9 115 111.9 109.6 106.4 105.6 102.7 101.5 100.8 99.7 96.8 97 96.1 94.4 94.8 93.7 94.5 94.4 95.1 95.8 96.5 97.2 98.7 99.2 100.9 102.5 105.2 106 108.8 110.5 112.5 116 117.9 120.7 123.2 125.4 127 129.6 133.5 136.3 139 141.2 144 145.8 147.8 149.6 151.1 153.2 154.5 156.1 156.6 156.9* 158* 157.5* 158.5 158.1 156.9 156.3 155.3 155.1 153.1 150.9 149.1
147 145.4 142.3 140.3 136.5 133.8 132 129.4 126.1 123.2 121.3 118.2 115.2 112.7 109.9 107.7 106.4 104 102.5 100 99.5 97.3 97.2 96.6 95 95.6 94.2 93.7 94.8 94.8 95.2 96.9 97 97.9 99.5 101.5 102.4 104 106.1 108.3 109.5 113 114.5 117.6 119.5 122.3 125.4 127.1 129.4 133 135.5 138.1 140 141.9 146.4 147.7 150.5 151 153.2 153.6 156.4 156.9 157.9* 158.2* 158.1* 158.5 157.9 157.4 157.4 156.9 155.2 153.7 151.8 149 147.5 145.9 142.9 139.9 138 134.2 132.8 129.7 127 123.2 120.4 119 115.7 113.3 111.2 109.1 106.8 103.8 102.6 100.9 100.2 97.5 96.9 96.4 95.7 94.7
94.9 93.8 94.9 94.6 94.6 96.5 96.4 98.8 99.3 100.3 102.3 103.5 104.4 107.5 109.3 112.3 115.2 116.4 119.6 121.3 123.8 126.6 128.8 131.7 134.1 136.6 139.7 142.8 145 147.5 149.1 150.7 152.7 154 155.2 156.9 157.7 157.7* 158.3* 158.8* 157.9 158.2 157.9 156.4 154.9 153.6 152.1 150.4 148.3 145.9 143.8 141.2 139.5 135.9 133.3 130.7 127.8 125 121.8 119.7 116.6 114.6 112 109.3 107.8 105.5 103.5 101 100.9 98.7 97.5 96.6 96.7 94.3 94.3 94.7 94.4 95 95.5 95.8 97.7 96.7 98.4 100.3 101.5 103.4 104.8 107 108.6 110.3 113.6 114.9 118.5 121.2 122.4 125.3 127.8 131.1 133.7 135.7
138.4 141.1 143.8 145.5 148.6 149.1 152.7 154.2 154.3 157.2 156.9 157.2* 158.4* 158.9* 158.1 158.2 156.5 156.8 156.6 154.1 152.8 151.3 149.6 146.9 144.4 142.6 140.6 136.8 134.8 131.4 128 125.2 123.5 120.8 116.8 115 113.1 110.6 108.6 106.1 104.1 102 100.3 99.3 98.7 96.5 96.4 96.6 94.7 94.2 94.1 94.6 94.9 95.4 95.2 96.8 98.2 99.3 101 102.6 104.2 105.6 107.9 109.8 112.6 113.9 116.9 118.5 121.8 125 126.8 129.4 132.3 135.2 137.1 140.1 141.6 144.9 147.6 148.9 151.9 152.4 153.9 155.5 156.7 158 157.7* 158.5* 159.3* 158.7 157.5 157.9 157 154.9 153.5 152.9 151 148.4 145.7 143
140.9 139.3 135.6 133.5 130.1 127.9 124.2 122 119.3 115.8 113.9 111.6 110 107.4 104.6 102.5 101.4 99.2 98.2 97 96.1 95.1 95.6 93.8 94.5 95.2 94.2 94.9 95.1 96.5 97.7 99.2 99.4 101.4 102.8 104.3 106.4 108.5 111.1 113.5 115.3 116.9 121 122.9 125.8 128.3 130.6 133.8 136.7 139.1 141.5 142.6 145.4 147.5 151 151.4 154.2 154.9 156 157.7 157.8* 158.7* 159.2* 157.8 158.7 157.3 156.9 155.7 154.7 153.1 152.1 149.2 147.5 145.1 142.3 139.4 136.9 134.7 131 129.3 125.3 124 121.4 118.5 115.2 113.4 110.2 108.6 105.8 104.2 101.8 100.8 99.1 96.7 96.4 96 95.1 94.6 94.5 93.9
94 95.2 94.9 96.3 96.3 98.2 100.3 100.7 101.8 103.3 105.8 106.6 110 111.6 113.7 116.5 118.6 122.1 123.9 125.9 129.9 131.7 134.8 137.7 140.3 141.8 144.7 147.2 148.7 150.5 151.9 153.8 154.7 156.9 158.5 158.1* 158.8* 158.6* 158.6 158.1 158.9 157 155.2 153.6 152 150.2 148.6 146.8 145 141 139 136.6 132 131 127.9 124.2 122.6 119.2 115.4 114.3 111.9 109.7 106.6 104.6 102.6 101.8 100.1 98.5 96.8 96.4 94.7 94.4 94.5 94.4 94.4 94.6 94.6 94.4 96.6 97.3 98.8 99.3 100.4 102.7 105.1 107.1 108.2 110.4 112.4 115.2 118.5 119.6 122.3 124.6 127.9 130.5 133.4 136.4 137.2 140.6
144.8 145.4 147.7 149.5 151.6 153.9 154.7 155.7 156.7 158* 158.5* 157.8* 158.2 157.4 158 156.8 155.7 155.5 153.8 152.4 150.2 148.3 145.9 143.8 140.2 137.9 135.4 133.3 129.5 126.8 124.3 121.2 118.2 116.2 113.8 110.2 108.9 107.1 104.6 102.8 101.4 99.2 98.2 96.1 97 94.7 94.5 94.2 94.9 94.5 94.1 94.9 95.2 95.7 97.7 99.3 100.1 101.5 103.3 104.1 106.5 109.5 111.3 113.3 115.2 117.9 121.1 123.8 126.2 129.6 132.1 133.8 136.3 139.1 140.9 143.9 145.9 148.2 149.5 152.5 153.2 155.6 156.2 156.8 158.4* 158.7* 159.2* 160 158.8 158.2 156.8 155.3 155.4 154.2 151 149.7 147.7 145.1 143 139.8
136.8 134.1 132.8 129.4 125.7 122.9 121.2 117.9 115.5 112.9 110.1 107.5 106.2 104.4 102.4 100.7 98.5 98.1 96.6 95.6 95.9 94 94.8 94.1 95 95.1 95.9 95.9 96.7 97.7 99.8 100.3 100.8 103.8 105.1 107.3 108.6 112.3 114.3 116.7 119.7 122 124 126.2 129 131.5 134.2 137.1 139 142.7 144.3 145.5 149.1 149.6 152.3 154 155.7 157.2 157.2 157.8* 158.1* 158.3* 158.6 158 158 156.4 156 154.4 153.7 151.1 148.8 146.5 144.6 141.3 139.4 136.7 134.4 131.8 128.6 126.3 122.6 119.2 116.9 115 112.2 110.6 107.6 105.4 103.1 101.5 100.1 98.7 96.9 97.2 95.3 94.9 93.5 94.5 95 94.8
95 95.7 96.1 96.8 97.5 98.5 101.1 102.1 104.1 106.4 107.7 109.9 112.1 114.5 117 119.7 123 125.9 126.5 130.5 132.6 135.3 138.8 139.6 141.6 145 147.5 149.4 151.3 152.7 154.4 155.6 156.6 158.2 157.8* 158.4* 159.1* 159.1 158.7 157.9 155.9 155.1 154.1 153.4 151 149 146.6 144.4 141.8 138.8 136.8 134.1 131 128.7 125.6 122.3 118.7 116.3 114.6 111.7 110 107.9 104.4 103.9 101.8 99.6 98.5 97.3 96.5 96.4 94.8 94.9 94.9 94.8 94.1 95 94.5 95.8 96.9 97.9 99.2 100.7 103.3 103.8 105.1 108.1 110.3 112 114.4 116.2 119.4 122.7 125.5 126.1 130.4 132.9 135.1 136.8 141 142.8
145 147.2 148.9 150.7 153 155 155.8 156.4 157.8 158.5* 158.7* 160* 159.7 158.6 157.6 157 155.4 153.9 152.4 150.6 149 145.5 144.2 141.1 139 136.7 133.4 130.4 128.6 124.5 121.8 118.8 116 114.1 111.2 109 106.5 105.2 102.9 101.7 99 98.1 97 96.2 95.3 94.8 94.7 93.9 94.5 94.5 94.4 96.2 95.6 97.3 98.3 100.2 100.7 102.2 104.4 105.2 107.8 110.4 112.5 114.9 116.7 119.6 121.7 125 128.2 130.6 132.2 135 137.6 140.6 143 145.4 147.3 149 152.1 153.1 153.6 155.5 157.5 159.4 158.5* 158.3* 158.6* 159.1 157.6 158.8 156 155.3 153.6 152.4 150 148.7 146.9 144.4 141.5 138.2
136.2 132.7 130.7 127.9 124.2 121.9 119.2 116.2 113.4 110.8 109.2 106.9 104.1 102.9 100.8 99.7 98 97.8 96.4 95 94.7 94.8 94.7 94.2 94.1 94.5 95.2 95.5 97.3 97.9 99.3 101 102 104.2 107.1 108.9 109.5 112.9 116.1 116.5 119.8 121.8 124.9 127.2 129.7 131.6 136.1 138.3 141.7 142.8 144.9 147.6 150 150.2 152.9 154.3 156.1 157.4 158.6 158.6* 158.7* 157.8* 158.9 157.5 158.3 155.9 154.9 153.6 152.5 150.1 148.9 146.5 144 140.6 138.8 136 134.2 129.8 128.3 124.4 121 119.5 117 115.1 111.7 109.1 107.3 105.1 103.5 101.6 100.9 98.8 97.9 96 95.8 95 94.5 94.4 94.1 95.4
95.4 94.8 95.8 97 97.3 98.6 100.2 102.1 103.8 106.1 107.8 110 112.6 114.7 117.4 120.1 122.5 124.3 126.9 130.4 132.5 134.1 138.6 140.2 143.5 145.5 148 148.7 151.6 152.3 155.1 155.7 157.1 157.8 158.8* 158.4* 159.3* 158.6 158.7 157.6 156.3 156.4 153.9 152.6 151.1 148.9 146.9 144.6 141.6 138.9 135.5 133.7 131.4 128.4 126 122.5 119.4 117.3 114.4 111.8 108.5 107.6 105.3 102.6 101.3 99.9 98.5 95.9 95.8 95.7 93.8 93.9 94.6 93.9 94 94.5 95.7 95.3 97.4 98.1 99.6 100.3 101.8 103.5 105.9 106.4 109 111.3 114.4 116.9 119.1 122.4 124.8 126.2 130.2 131.8 135.7 137.9 139.8 142.2
144.9 146.1 148.7 151.6 152.8 154.3 155.5 158.3 158.1 157* 158.3* 158.5* 159 159.1 157.3 157.7 156 154.7 152.9 151.3 148.1 147.1 144.3 142.5 139.6 137.9 133.4 130.5 128.4 125 122.3 119.9 118.7 114.9 112.4 109.8 108.5 106.2 103.7 101.3 99.4 98.2 97.7 96.8 95.1 93.5 94.8 93.8 93.1 93.9 93.8 95.7 95.2 96.2 98.5 98.4 100.4 102.6 103 105.8 107 108.2 111.7 113.5 116.5 119.2 121.5 123.5 127.7 128.6 131.7 134.9 137 138.6 141.7 144.8 146.5 149.7 151.4 152.7 153.9 156.1 156.2 158.2 158.7* 157.9* 159.8* 158.8 158.9 158.4 157.9 155.6 154.7 152.9 151.2 150 147.3 145.7 142.8 140
137.6 134.7 132.8 128.9 126.3 124.1 120.8 118.5 115.4 112.4 110 107.5 105.9 103.4 101.7 100.2 99 97.4 97 96.4 95.2 94.3 94.2 94.1 94.8 95 94.5 95.9 96.7 97 98.8 99.7 101.2 103.2 104.5 107.3 109.3 111.1 113.1 115.4 117.1 120.2 123.8 125.5 128.8 130.9 133.4 137 138.4 141.1 144.1 146 148.1 150.1 151.8 153.5 154.1 155.8 157.1 158.1* 158.8* 159* 159.2 158.2 158.1 157.4 157 154.8 154 152.2 150.6 149.6 146.5 143.1 140.8 138.2 135.9 133.5 130.7 127.2 123.4 121.5 119.3 117 113.1 110.4 109.1 106.1 104.4 102.5 100.4 99.4 98.2 97.3 96.4 95.5 95.3 94.9 93.2 94.8
93.7 93.7 95.3 95.6 96.9 98.4 99.9 101.3 102.5 104.2 106 108.7 110.9 112.2 114.7 117.2 120.2 122.1 125.7 127.4 130.5 133 135.4 137.6 140 142.9 145.2 147.3 149.9 151.5 152.5 154.9 156 156.8 157.6 159.8* 159.1* 159.3* 160 159 158.1 156.3 155.9 154.8 152.5 151.2 148.7 147.3 145 142.2 140.2 136.1 133.5 131 128.3 125 122.6 120.2 116.9 115.3 111.6 109.5 107 104.4 103.2 102.9 100.4 99.8 98 96.3 95.8 95.2 94.7 94 93.9 93.6 94.1 95.7 96.3 96 96.6 99.2 99.6 101.1 103 104.1 107.3 109.6 111 113.9 116.3 119.1 121.4 125.1 126.9 129.5 132.6 134.7 137 140
141.9 143.6 146.6 148.3 151.1 153 154.5 154.9 156.4 156.7 157.5* 159.6* 158.8* 159.3 159.4 157.8 157.7 156.5 154.4 153.4 151.3 149.4 147.7 145.4 142.6 140.1 137.7 135.1 132.5 129.2 126.1 123.9 120.4 118.2 115.4 112.7 111.1 107.4 106.8 103.6 102.9 100.7 98.9 97.3 96.6 95.4 95.5 94.2 93.9 93.7 93.6 94.2 95.3 95.2 95.8 96.7 98.3 99.5 100.7 102.5 104.5 107.2 108.1 110.2 113.2 115.1 117.8 120.7 123.6 125.3 128.8 129.5 132.3 136.2 137.9 140.3 142.5 146.1 147.3 150.3 151.2 154 153.3 155.6 157 158.2 158.4* 158.6* 158.8* 158.9 158.6 158 156.7 156.1 154.4 152.2 151.1 148.4 146.9 144
141.2 139.2 136.1 134.2 131.4 127 125.1 122.4 120.4 117.3 114 111.5 109.5 108 105 103.3 101.6 100.2 98.4 98.1 96.8 95.1 94.9 94.3 94.2 93.8 93.3 94.9 94.7 95.2 96.2 97.3 98.9 100.1 101.5 103.9 105.8 106.8 109.4 111.3 114.1 115.9 119 121.6 123.6 127 129.4 132.2 134.5 137.5 139.7 141.8 144.5 146.5 149.1 151.1 152.2 154.4 155.7 156.5 157.9 159.1* 159.2* 159.3* 159.8 158.4 159 158 156.2 155.4 153.7 152.4 149.9 147.6 145.1 143.3 140.7 138.1 134.8 131.6 129.5 126.7 124.4 121.2 117.7 114.9 113.5 110.3 107.7 105.6 103.8 102.4 101.2 99.2 98 96.3 95.7 95.1 95.2 94.5
94.5 94.3 95.4 94.9 95.3 95.8 96.6 99 99.6 101.4 101.8 105.2 106.2 108 111.1 112.5 114.9 117.7 119.7 122.1 126 128.3 130.9 133.2 135.5 137.9 140.4 142.8 145.2 147.5 150.2 151.9 153.5 155 156.4 157.6 158 159.3* 159.6* 159.1* 158.5 158.2 157.6 157.6 156.7 154 152.9 151.5 148.7 146.1 144.5 142.1 139.9 136.5 134.5 130.6 128.9 125.1 121.7 120.2 117 114.2 112.3 109.6 107 105.5 102.9 102.5 100 98.8 96.7 95.4 95.5 94.8 94.3 94.4 94.3 94.4 93.5 95 95.1 97.1 96.7 98.4 99.8 101.9 103 104.7 106.6 108.2 112.1 112.9 115.6 118.1 121.4 123.6 126.2 128.2 132.4 134.6
137.2 139 142.3 143.8 146.2 147.8 150.6 152.2 154.5 155.4 156.8 157.9 158.2* 158* 160* 158.8 159.2 158.4 158.2 156.6 155.3 154 152.7 150.2 148.2 146.1 143.7 141.7 139.1 136.3 132.6 130.1 127.6 124.3 122 118.7 116.2 113.5 111.9 109.4 107.9 104.7 102.9 101.8 98.8 97.9 96.8 95.3 96.2 94.4 94.4 93.4 93.7 94.1 95 95 95.7 97.1 97.3 98.8 100.1 101.5 103.5 105.6 107.2 109.3 111.4 114.6 117.2 119.4 123 124.5 127.4 129.2 131.5 134.8 137 139.7 142.5 145.6 147.3 148.5 151.3 152.3 154.1 155.2 157.4 158.4 158.1 158.5 159.2 158.9 158.7 159 157.8 156.5 153.7 153.6 151.8 149.9
148.5 146.1 142.6 140.9 137.8 134.3 132.1 129.1 126.2 124.2 120.4 118.4 115.9 113.3 111.5 108.8 107 104.6 102.5 101.1 99.5 98.2 96.5 95.8 95.8 94.7 94.3 94.5 93 93.7 94.7 94.7 96.4 97.3 98.4 99.4 99.8 102.3 103.9 106 108.1 110.6 112.7 114.7 117.3 119.3 122.1 124.8 127 129.8 132.4 135.8 138.1 139.7 142.3 145.2 147.3 148.9 150.8 152.9 154.9 156.2 158 157.4 158.7 157.8 159 158.9 158 158.5 158 156.1 154.6 153.2 151.5 149.8 147.6 145.2 143.6 139.2 136.6 134 132.3 129 126.5 121.9 120.6 118.2 115.9 112.9 110.5 108.2 106.5 104.9 101.6 100.7 98.3 97.4 96.7 96.3
95.5 95.2 94.1 94.6 93.9 93.9 94.5 95.6 96 97.7 98 99.3 101.3 102.5 103.7 106.3 108.1 109.5 112.8 115.5 117.4 120.1 122.8 125.3 128 130.1 134.2 135.7 139.3 140.8 143.5 146.5 147.9 149.5 152.1 153.6 154.6 156 157.8 158 159.3 159 159.4 159.2 159.4 158.2 156.8 156.3 155.1 153.6 151.4 149.3 147.3 143.9 142.6 140.9 136.7 134 131.4 128.8 126.9 123.1 120.5 118.3 114.9 111.8 109.8 108 106 104.6 101.5 100.5 98.1 97.5 96.7 95.2 94.3 94.9 94 94.4 93.4 94 94.9 94.9 95.3 97.8 98.3 99.1 101.5 103.5 104.1 106.4 108.8 111 113.2 114.9 117.3 120.4 122.1 125.4
128.4 131.5 133.3 135.9 138 142 143.3 146.4 147.5 149.4 151.4 152.9 154.9 156.2 157 158.7 159.1 159.3 159.8 158.7 157.4 158.4 157.2 156.5 155.4 152.6 151.9 149.6 147 144.4 142.3 140 136.9 134.2 130.5 128.3 125.9 122.4 120.3 117.2 114.9 112.6 108.9 107.8 106.1 103.4 101.7 100.5 98.5 97.3 95.8 95.7 94.9 94.3 93.5 93.7 94 94.1 94.5 95.3 96.5 96.9 98.7 99.9 101.8 102.3 104.6 106.8 108.4 110.8 112.2 115.2 117.2 121.3 122.6 125.7 128.9 130.1 133.1 135.5 139.2 141 143.1 145.7 148.4 150.6 151.4 153.3 155.5 156.9 157.1 158.4 159.3 159.5 159.3 159.3 158.7 157.8 156.7 156.5
154.3 152.6 151.3 148.5 147.5 144.6 142.1 139.9 136.9 133.5 132 127.9 125.6 122.8 119.9 117.5 114.8 112.7 109.8 107.6 105.8 104.1 101.6 100.9 98.9 97.3 96.3 95.8 95 94.6 93.5 93.9 94.2 94.2 94.9 95.7 95.2 97.7 98.6 99.8 101.7 102.7 104.9 105.5 108.7 111 112.4 115.1 117.9 119.8 123.5 125.6 128.5 130.9 133.3 135.8 137.9 140.8 143.8 146.2 148.3 149 151.9 153.7 155.6 157.8 156.8 157.2 158.3 159.3 159.4 158.4 157.8 158.2 157.9 156.6 155.5 153.9 151.9 150.1 147.7 143.9 142.5 139.9 137.2 134.6 131.9 129.1 125.8 123.5 119.4 117.2 116 113.1 109.9 108.1 105.6 103.9 102.1 100.7
99.1 97.5 96.2 95.9 94.4 94.5 93.9 92.9 94.2 95.2 95 95.6 95 97 98.1 100.1 100.3 102.6 103.2 106 108.4 110.5 112.8 115.6 117.4 119.2 123.1 124.5 128.5 130.7 133.3 136.2 138.6 140.3 142.7 145.5 148.9 149.1 151.6 153.1 154.5 155.7 158 158.1 158.7 159.2 160 158.6 159.3 158 157.1 156.3 155.5 153.2 152 149.9 147.2 144.7 143.3 141.2 137.7 135 132.1 128.2 126.2 123.1 120.9 116.9 115.5 113.1 110.5 107.2 105.8 103.8 101.7 100 98.9 96.8 96.5 95.4 94.9 94.4 92.9 94 94.5 94.4 94.1 94.5 95.6 96.9 97.7 99.7 100.9 102.5 104.6 106.7 107.6 109 112.9 114.5
117.3 -0.5 0.3 -0.5 -0.8 0.4 0.4 -0.3 0.4 0.2 0.2 0.1 0.9 0.6 0.2 -0.7 0.6 -0.2 0.5 0.2 -0.1 0.7 -0 0.4 -0.5 0.3 0.6 -0 -0.2 0.5 -0 0.3 -1 -0.5 -0.4 -0.3 -0.6 1.2 0.3 -0.1 0 0.1 0.1 1.1 0.2 -0.9 -0.5 0.9 0 -0.2 -0.2 -0.5 -0.6 0.3 -0.3 -1 0.4 1.2 -0.2 0.2 0.1 0.2 -0 -1 0.4 0.1 0.6 -0.6 0.5 0.2 0.4 -0.3 0.3 0.3 -0.5 0.5 0.5 -0.1 0.4 0.6 0.5 -1 0.2 -0.2 -0.5 -0.8 0.5 0.7 0.1 1 -0.6 0.1 -0.2 0.3 -0.1 1.2 0.3 0.1 0.9 -0.6
-0.2 0.9 0.6 0.8 -0 -0.1 -0.3 0.6 0.9 -0.2 -0.7 -0.1 -0.3 0.1 -0.2 -0.6 0.1 -1.1 0.8 -0 -0.4 -0.7 0.3 -0.2 -0.9 0.9 0.8 0.5 0.3 0.1 0.7 -1.2 -0 0.1 0.4 0.3 0.1 0.1 0.6 -0 0.2 -0.4 -0.2 0.5 -0.3 0.5 0.1 -0.3 -2 -0.1 0.3 -0.3 0.5 -0.1 -0.6 0.5 -1.2 0.3 -0.6 0.2 0.4 -0.3 0.6 0 -0.1 0 -0.4 -0.6 0.4 -1.1 0.3 -0.7 -0.6 0.1 0.7 0.1 -0.3 0.3 -0.4 0 0.5 0.8 0.1 -0.6 0 -0.1 0.2 0.7 -1 -0.6 -0.5 -0.7 0.1 -0.6 0.2 0.2 0.3 -0.3 -0.5 0.7
0.4 -0.8 0.1 0 0.1 -1.2 -0.1 0.8 -0.4 -0.5 0 -0.3 0.3 0 0.4 -0 -0.1 -0.5 -0.4 -0.7 -0.1 -0.2 0.3 -0.8 -0.9 -0.2 -0.6 -0.2 0.1 -0.6 -0.8 0.2 0.7 0.5 0.2 -0.3 -0.7 0 -0.5 -0.1 1 0.3 0.9 0.1 0.2 -0.2 -0.2 -0.4 -0.5 -0.2 0.7 0.4 0.4 0 -0.6 0.9 -0.5 0.3 0.4 0.4 -0.6 -0.2 -0.1 0.9 0.5 0.3 0.4 0.3 0.3 1 -0.1 -0.4 0.7 -0.6 -0.1 0.6 0.8 -0.1 0.1 0.2 0.2 -0.8 -0 0.4 0.2 0.4 0.9 0.8 0.1 0.3 0.1 -0 -0.5 0.4 -0.6 -0.9 0.2 0 0.2 -0.4
0.4 0.4 0.6 0.5 0.8 -0.5 -0.8 0.4 0 0.3 -0.7 -0.9 -0.6 -0.2 -0.9 0.8 0.3 -0.1 -0.3 -0.6 -0.1 -0.1 0 -0.2 0 0.1 0.3 -0 0.2 0.1 0.1 0.7 -0.2 -1.3 -0.3 -0.6 0.3 -0.2 0.5 0.7 -0.8 -0.4 0.2 -0.2 -0.9 -0.1 -0.2 0.3 0.4 0.5 -0.2 -0.1 -0.1 -0.5 0.8 -0 -0.4 0.6 0.7 0 -0.3 0 -0.2 -0.3 0.3 0.4 -0.1 -0.1 0.1 -0.2 0.1 0.2 -0.3 -0.6 0.2 0.1 -0.1 -0 -0.3 -0.5 0.8 0.5 -0.9 -0.4 -0.3 0.1 -0 0.4 0 -0.1 0.2 -0.3 -0.7 -0.2 0.2 0.2 0.7 -0.2 -0.8 -0.3
1.1 -0.5 0.4 -0.1 -0.4 0.5 -0.5 0 -0.6 -0.7 0.3 -0.3 0.2 0.3 -0.1 -0.8 0.4 0.6 0.4 -0.2 0.1 0.2 0 -0.1 0.4 -0.1 0.1 0.4 0.1 0.2 -0.2 0.1 -0.9 -0.8 0.2 0.4 -0.4 0 -0 0.3 0 0.3 0.3 -0.4 0.3 0.3 -0.1 -0.2 -0.6 -0.1 0.7 0.4 -0.5 -0 0.5 0.1 0.3 0.3 0.2 -1.1 -0 0.2 0.2 -0.8 -0.5 -0.4 -0 1.1 -0.2 -0.6 0.9 -0.7 -1.4 0.2 0.5 0.1 -0.4 -0.2 0 -0.7 0.4 -0.2 0 -0.9 -0.4 -0.3 -0.1 0.1 0.2 -0.4 -0.1 0.2 0.1 -0.1 0.1 0.7 0 -0.1 -0.8 0.1
