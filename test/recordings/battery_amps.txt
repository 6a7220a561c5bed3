0 0.1 -0.1 0.1 0.3 0.1 0.5 -0.3 0 -0.2 -0.2 -0.1 0.1 0.1 0.2 0.7 0.3 -0.5 0.1 -0.2 -0.2 0.4 -0.1 -0.6 0.1 -0.1 -0.4 -0.3 -0.2 -0 -0.1 0 0.6 -0.2 -0.2 -0.1 0.3 -0.2 0.4 -0.4 -0.3 -0 -0.3 -0.2 0.1 0.2 0 -0.1 0.4 0.1 -0.1 0.4 -0.3 0 0.2 -0 -0.2 0.1 -0.2 -0.2 -0.3 0.4 -0.2 0.3 0.1 -0.1 0.2 0.1 0 -0.4 0 0.3 0.1 0.3 0.4 0.1 0.6 -0.5 -0.1 -0.8 0.2 0 0.5 -0.1 -0.6 0.4 -0.4 -0.4 -0.1 0.2 -0.2 0.1 -0.6 0.5 -0 0 0.2 0.1 0.1 -0.3
-0 0.1 0.3 -0 0 0.1 0.2 0.1 -0.1 -0.2 0.3 0.1 0 1 0.3 0.3 0 -0.3 0.3 -0 0 0.3 0.3 0.1 0 479.8 462.2 445.3 430.1 414.9 400.6 387.1 373.9 361.9 349.5 338.1 327.6 316.7 307.3 297.5 288.8 279.5 271.6 263 255.7 248.5 241.7 235.4 229 221.9 216.1 211.1 205.5 199.8 195.4 190.1 185.7 181.2 177.3 174.1 169.7 165.9 163.2 159 155.9 152.9 150.3 147.6 145.9 143.5 142.2 140.9 139.8 139.5 140.1 140.3 142.5 144.8 147.8 151.5 156.2 161.3 167.5 173.2 180.6 186.3 192.1 195.7 197.5 196.5 193.1 185.4 175.6 164.3 151.4 138.1 125.1 113.5 103.7 94.3
87.5 81.6 76.8 72.9 71.2 68.9 67.8 67 66.5 66.8 67.3 67.4 68.3 69.2 69.6 70.1 71 71.4 72 71.9 72.1 73.3 73.5 73.8 74.5 74.6 74.9 75.9 75.3 76.3 76.8 77.5 77.7 78.6 79.3 81 82.1 84.7 87.5 90.7 94.4 99.2 103.4 109.4 115.2 121.4 127.3 133.2 136.5 139.8 140.5 138.6 135.4 130.9 126.1 122.1 116.3 113.1 109.5 107.7 105.3 103.5 102.9 102.6 102.4 102.2 102.6 102.9 103.6 104 104.5 104.6 105.4 105.2 105.3 104.6 103.7 102.8 101.5 101.7 100.7 100.2 99 98.7 97.8 97.2 97.1 95.8 95.6 94.4 94.6 93.9 93.2 93 92.4 92.7 93.2 92.9 94.8 95.9
97 99 101.8 105.3 109.6 115.5 120.4 127.6 135 142.2 150.3 158 163.9 168.8 170.7 168.4 163.1 155.3 144.7 132.3 120.1 108.3 97.5 88.2 79.8 73 67.9 65.1 61.6 59.7 59.4 58.5 58.7 58.3 58.7 59.4 60.6 61.5 62.4 63.9 64.4 64.5 65.8 66.6 66.9 68.5 68.7 69.5 69.5 69.9 71 71.2 71.6 72.3 72.9 73.5 74.1 75.2 77.1 78 79.3 82.2 84 86.8 90.6 94.7 100.6 105.3 111.2 117.6 123.8 129.1 134 137.3 138.7 137.4 135.2 131.1 126.4 121.2 116.4 113 109.5 106.4 104.4 103.4 102.8 101.8 102.2 101.6 101.9 102.3 102.9 102.6 103.6 104.4 103.9 104.8 105.1 104.9
103.9 102.6 102.4 100.7 99.8 99.9 99 97.8 97.9 97.2 96.6 95.7 94.9 94.3 94.2 93.8 93.2 92.8 93.1 92.4 92.6 93.9 93.8 94.9 96.9 98.1 101.8 104.2 108.3 113 118.7 125.2 132.9 140.3 148.7 156.1 162.2 167.5 169.7 169 165.1 157.7 147.7 135.3 123.5 111.3 100.7 90.2 81.9 75 69.8 65 62.3 60.1 58.8 58.1 57.8 58.1 58.2 59.8 60.1 60.5 61.9 63.1 63.7 64.5 64.6 66.5 66.8 66.9 68 69.2 69.5 69.5 70.4 71.2 72.2 72.2 72.8 73.1 73.9 74.4 75.4 76.7 78.6 81.2 83.2 86.6 89.9 93.8 98.3 104.4 109.9 116 122.6 128.1 132.8 136.5 138.5 138.9
135.9 132.1 127.9 123.1 118.2 114.4 110.7 107.5 105.3 104.2 103.1 102.4 101.4 101.9 101.4 101.5 103 103.2 103.6 104.3 104.8 104.7 105 104.9 104.1 103 101.7 102.1 100.3 99.6 99.3 98.4 98 97.9 97 95.9 95.6 95 94.9 93.7 93.3 92.6 93 92.8 93 93.3 93.3 94.4 95.6 98.1 100.3 102.6 106.9 111.2 116.4 122.7 129.2 136.7 144.5 152.3 159.4 165.9 169.4 170 167 162.3 152.7 141.8 129.7 117.7 105.4 94.2 85.6 78.1 71.8 67.6 63.5 61.1 59.1 58.6 57.7 58.2 58.3 58.9 59.7 60 61.3 62.4 63.1 64.5 65.2 65.5 66.8 67.1 68 68.8 68.8 69.4 70.2 70.7
70.8 72 72.4 72.9 73.6 74.5 75 76.5 77.7 79.5 81.6 84.9 87 91.3 96.1 100.7 106.2 112.6 118.2 124.4 130.2 134.4 137.4 138.6 137.9 134.6 130.9 126 121 116.1 113 109.4 106.6 104.5 103.6 102 101.4 101.3 101.6 102 101.6 102.8 103.3 104 104 104.9 105.4 104.8 104.4 103.8 103 101.9 101.4 99.9 99.9 99 98.5 97.7 97.2 96.3 96.3 94.7 94.9 94.1 94.4 93.1 93.1 92.8 93 92.9 92.9 93.9 95.3 96.7 98.2 100.6 103.8 108.1 112.8 118.3 124.6 131.9 139.9 147.7 155 162.2 167.1 170.4 170.1 166.4 159.9 149.9 138.3 126.1 113.2 102 91.8 83.5 76.1 70
65.7 62.6 60.3 58.8 57.7 57.8 57.5 58.2 58.8 59.7 61.1 61.5 62.4 62.7 64 65.2 65.8 66.8 67.2 68.2 68.7 69.6 69.7 70.7 70.8 71.2 72.3 72 72.7 74.2 74.5 75.6 76.8 78.2 80.8 82.5 85.7 88.6 92.3 96.9 102.1 108.5 113.6 120.1 125.5 131.4 135.4 138.1 138.6 137.1 134.1 129.8 125.3 120.1 115.6 111.4 108.9 106.1 104 103.3 102.4 101.7 101.6 101.3 101.3 102.4 102.4 103.5 103.7 104.3 104.4 105 105.3 104.3 103.6 102.8 101.7 100.4 100.4 99.3 98.5 97.6 97 97.3 96.9 96.2 95.8 94.2 94.5 93.4 92.9 93.2 93.1 92.5 92.4 92.8 94 95.4 97.3 98.9
101.1 104.4 108.8 113.8 118.6 125.7 132.6 140.8 147.9 156.3 163.2 168.1 170.7 169.7 165.7 158.1 148.5 136.6 124.7 112.6 101 91.5 82.1 75.3 70.4 65.5 62.6 59.4 59.2 57.8 57.5 58.2 58.3 58.5 60.2 60.4 61.6 62.4 63.3 64.2 65 65.7 67.3 67.4 68.1 68.4 69.8 70 70.4 70.8 71.7 71.4 72.2 72.9 73.8 74.5 75.1 76.9 78.2 80.1 82.6 85.3 88.6 92.5 97.4 102.3 108 113.7 120.4 126.1 131.2 135.9 137.7 138.4 137.5 134 129.7 124.9 120.1 115.8 112 108.4 106 103.7 102.8 102.3 101.7 101.9 101.6 102.1 102.6 102.5 103.7 103.4 104.1 104 104.8 104.8 104.7 102.9
102.8 101.9 101.2 100.6 99.8 98.6 98.4 97.3 96.8 96.3 95.7 95.1 95.1 94.3 93.2 93.1 92.9 93.5 92.8 92.7 93.4 93.3 95.5 96.5 98.3 101.4 104.2 108.1 113.4 119.3 125 132.2 139.8 147.9 155.3 162.3 167.2 170.2 170.2 165.9 159.7 150.3 138.1 125.9 113.8 102.3 91.8 83.7 76.4 70.7 66.2 62.5 60.3 58.6 58.8 57.6 58 58.6 58.8 59.7 60.7 62 62 63.4 64.3 65.1 65.5 66.7 67.3 67.5 68.2 69.7 69.5 69.8 71 71 71.9 72.5 72.6 73.1 74.9 74.9 76.2 78 80 82.1 84.6 88.3 91.6 96.1 101.5 107.1 112.9 119.2 125.1 130.7 134.7 137.6 138.9 138
134.8 130.6 126 121.5 116.6 112.5 109.3 106.6 104.8 103.1 102.4 101.8 101.4 101.7 102 101.8 102.8 103.3 103.7 103.9 104.4 105.1 104.8 105 103.6 103 101.2 101.4 100.5 99.3 99.4 98.2 97.4 97.5 97 96.3 95.7 95.3 93.9 93.9 93.9 93.3 92.9 92.7 92.7 92.9 93.7 93.9 96.4 98 99.5 103.4 107.2 111.6 117.2 123.3 130.2 137 144.7 152.9 160.6 165.6 169.6 170.4 168 161.7 153.5 142.3 130.5 117.9 106 95.7 86.6 78.6 72 67.4 63.9 61.2 59.7 58.5 57.6 58.3 58.2 58.7 59.3 59.8 60.5 62.2 63.2 64.3 64.4 65.4 66 67.1 67.4 68 68.4 69.4 70.4 70.3
71 72.1 71.9 72.1 73 74.2 74.9 75.7 77.2 79.5 80.8 84.1 86.6 90.5 94.2 99 105.3 110.3 116.2 122.8 128.2 133 136.6 138.5 138.9 135.9 132.8 127.7 123.5 118.4 114.5 110.6 108 105.7 104 102.9 101.9 101.6 101.4 102 102.3 102.6 102.7 103.5 104.2 104.7 104.6 105.2 104.7 104 103 102.5 101.4 100.6 100.4 99.7 98.2 98.4 97.7 97.1 96.1 96.1 95.3 94.3 93.5 93.4 93.4 93.9 92.4 92.9 93 93.5 94.4 95.7 97 99.6 102 105.5 109.6 113.9 120.4 126.1 133.6 141.2 148.9 156.8 162.9 168.4 170.6 169.7 165.9 158.6 148.6 136.4 124.7 112.5 101.7 91.7 82.8 75.6
69.9 65.3 62.2 59.8 58.4 57.5 57.9 58.2 57.3 58.8 59 60.1 61.4 62.3 64.2 64.1 64.6 65.2 66.6 66.9 67.7 68.1 69.4 69.8 70.6 70.7 71.4 71.7 72 73.1 73 74.1 74.9 76.5 77.6 79.8 81.8 84.7 87.9 92.4 96 101.6 106.6 113.6 118.9 125.2 130 135.3 137.8 138.6 138 135.7 131 126.5 121.9 117.3 112.7 109.1 107.2 105 103.7 102.8 101.9 101.9 101.6 101.9 102.4 102.6 103.2 104.2 104.2 104.8 105 104.7 105.1 103.4 103.2 102.2 101.2 100.8 99.8 99.8 98 98.3 97.5 96.8 95.7 95.2 94.4 94.6 94 93.9 93.2 93.1 92.3 92.8 93.2 93.9 93.7 96.1
96.9 99.8 102.7 106.9 110.7 115.7 121.3 128 135.2 143.4 151 159 164.6 169.5 170.8 169.1 164.5 155.9 146.1 134.1 121.5 109.7 98.8 89.2 80.7 73.8 68.8 64 62.1 59.5 58.4 58.1 57.2 57.6 58.2 58.6 60.1 60.1 61.5 62.6 63.5 64.1 65.5 66.2 66.6 67.5 67.6 68.9 69.3 70 70.6 71 71.4 71.5 71.9 72.6 73.9 74.5 75.3 76.5 78.5 80.2 83 85.2 88.4 91.9 96.8 102.3 107.3 113.9 120 125.5 131.3 135 138.2 138.8 137.9 134.4 130.5 125.9 120.8 116.3 112.3 109.5 106.7 104.9 103.6 102.5 102 101.5 101.8 102.2 102 102.6 103.6 104.3 104.4 104.7 105.4 105.5
105.2 104.1 103 102.4 101.8 100.9 99.4 99.6 98.3 97.5 96.8 96.7 95.3 95.1 95 94.7 94.5 93.5 92.9 92.6 92.9 92.8 93.1 93.4 94.3 95.6 97.7 100 103.3 106.6 110.8 116.3 121.5 128.4 136.2 144.1 151.7 158.6 164.8 169.5 171.1 168.8 164.2 156.2 146.1 134.2 121.3 109.2 98.4 88.5 80.3 74 68.5 63.7 61.5 59.6 57.8 58 57.5 57.6 57.9 59.1 60 60.4 60.8 62.8 63.3 63.5 65.3 65 66.3 66.7 67.4 68.5 69.8 69.5 70.7 70.6 71.1 71.9 71.8 73.4 73.4 74 75.4 76.6 78 80.2 82.9 85.1 88.3 92.7 97.1 101.7 107.4 113.1 119.1 125.8 131.1 135.7
138.6 -0.8 -0.4 -0.1 0.5 -0 0.2 -0.3 0.4 0.4 0.4 0.3 -0.1 0.5 -0.2 -0.3 -0.3 0 0.4 -0 0.1 -0 0.2 0 -0.4 0.8 0.3 0.3 0.2 -0.2 -0.1 0.2 0.4 0.1 -0.2 -0.1 -0.3 -0.1 -0.1 -0.2 0.1 0.6 -0.2 -0.5 -0.2 0.3 -0.3 0.3 0.3 -0.1 -0.4 0.1 -0.3 0 0.5 0.1 -0.6 -0 -0.3 0.5 0.1 -0.2 0 -0.1 -0.3 -0.4 -0 -0.2 -0.1 0.2 0.3 -0.2 0.1 -0.3 -0.7 0.3 0.5 -0.2 -0.4 -0.5 -0.1 0.2 0.1 -0.4 0 -0.5 -0.1 0.1 0.1 -0.6 -0.3 -0.1 0.1 -0.2 0.1 0.4 -0.5 0.1 0.7 0.1
-0.1 0.3 0.3 0 -0.7 -0 0.1 0.1 0.4 -0.5 -0.4 0 0.2 -0.2 -0.3 0.1 0 0.2 -0.1 0.1 -0.5 0.1 0.1 -0.1 -0.4
