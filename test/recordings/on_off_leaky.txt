0.1 0.0 -0.2 0.4 0.7 0.3 0.6 0.0 -0.5 -0.4 0.1 -0.6 -0.9 0.1 0.1 0.4 0.5 -0.2 -0.1 0.1 -0.8 -0.1 -0.5 0.2 0.6 -0.3 0.1 0.6 -0.1 -0.6 -0.9 -0.2 -0.2 0.6 0.1 0.1 -0.1 0.4 0.6 0.3 0.2 -0.3 -0.3 -0.8 0.3 0.0 0.8 1.3 0.2 -0.2 0.0 0.6 0.1 0.1 -0.5 -0.3 -0.6 0.0 -0.2 0.4 -1.2 0.2 0.0 0.4 -0.3 -0.2 -0.5 0.4 -0.6 0.7 0.3 -0.1 -0.2 -0.4 -0.5 0.5 0.6 -0.1 0.0 0.0 0.2 -0.2 0.5 -0.7 -0.3 0.2 -1.1 0.8 -1.1 0.5 -0.4 1.1 -0.9 0.0 0.5 0.6 -0.1 0.8 -0.1 0.2
0.1 -0.7 0.7 -0.7 0.6 0.2 0.2 0.6 -0.2 0.3 -0.3 0.2 -0.2 -0.2 -0.1 -0.1 0.0 -0.1 -0.9 0.2 0.2 0.0 -0.5 0.7 0.3 0.2 -0.2 -0.4 -0.3 -0.3 0.2 0.3 0.1 -0.2 0.1 0.0 1.4 0.1 -0.5 0.5 -0.4 0.6 0.8 0.0 0.6 0.0 1.2 0.2 0.6 0.5 -0.2 -0.3 -0.2 -0.1 -0.7 -0.8 -0.7 0.3 0.3 -0.3 -0.5 -0.7 0.1 -0.1 -0.6 0.2 0.5 -0.5 0.2 -0.3 -0.4 1.1 0.5 0.1 0.1 -0.3 0.4 -0.1 0.7 -0.2 0.1 0.8 0.1 0.1 0.0 0.4 0.0 0.0 0.3 -0.7 0.0 -0.4 0.3 0.4 0.4 -0.3 -0.6 -0.3 0.4 -1.1
0.0 0.8 0.2 -0.2 -0.3 0.5 0.4 -0.3 0.2 0.7 1.2 0.8 0.5 0.1 -0.9 -0.5 -0.4 -0.2 0.1 1.0 -0.5 0.2 0.3 0.0 -0.4 0.3 0.6 0.2 1.3 0.1 0.2 0.7 0.6 0.6 0.7 -0.6 -0.3 -0.1 0.2 -0.9 -0.2 -0.9 -0.7 -0.3 0.2 0.5 -0.5 -0.2 0.2 0.4 0.4 0.5 0.1 -0.1 0.1 -0.3 0.3 -0.3 -1.1 -0.2 0.4 0.5 0.5 -0.2 1.4 0.9 -0.1 -0.3 -0.7 0.2 -0.6 0.2 -0.2 0.9 -0.2 0.3 0.5 0.1 -0.5 1.0 -0.2 0.0 0.0 -0.2 0.5 -0.1 0.3 -0.8 0.3 -0.1 -1.6 0.3 0.5 0.1 -0.9 0.5 0.3 0.1 -0.1 -0.4
0.3 0.2 -0.4 1.0 -0.8 0.0 0.5 0.4 0.3 -0.5 1.0 -0.4 0.0 0.0 0.0 -0.3 0.8 0.0 0.5 -0.8 0.3 -0.1 0.2 0.1 0.2 0.0 0.1 0.1 0.1 0.0 -0.2 0.2 -0.4 1.1 0.5 0.8 0.0 -0.6 -0.8 -0.4 -0.3 -0.2 -0.2 0.3 -1.2 0.9 -0.2 0.1 -0.9 0.1 -0.7 0.3 0.2 0.1 -0.1 -0.1 -0.2 0.5 0.0 0.1 1.2 0.1 -0.5 -1.1 -1.2 0.1 0.5 -0.5 -0.6 -0.1 0.1 0.5 -0.1 -0.3 0.4 -0.5 -0.7 -0.6 -0.2 -0.2 0.0 0.0 1.2 0.2 -1.1 -0.7 0.1 -0.4 1.1 -0.2 -0.2 0.1 -0.1 0.3 -0.1 0.2 -0.3 -1.4 0.2 0.8
-0.5 -0.3 0.4 -0.3 0.1 -0.1 0.3 -0.1 1.0 0.0 -0.1 -0.7 0.0 -0.5 0.3 0.3 1.4 -0.4 0.1 0.5 -1.0 0.3 0.9 0.0 0.0 0.6 0.1 0.2 0.4 -0.4 1.0 -0.2 0.0 -0.2 -1.3 -0.8 -0.2 0.0 0.6 1.4 0.4 -0.1 -0.3 0.7 -0.3 0.0 0.7 -0.1 -0.1 0.1 -0.8 -0.1 0.1 0.2 -0.2 -1.1 -0.4 0.4 -0.4 -0.5 0.3 0.3 0.1 0.3 0.4 0.3 0.2 1.0 -0.6 1.2 0.1 -0.4 0.4 0.5 -0.6 0.1 0.4 0.4 0.0 -0.5 0.0 1.1 -0.5 1.6 0.0 0.0 -0.3 0.1 0.1 -0.5 1.1 0.6 0.2 -0.7 -0.2 -0.1 0.4 0.0 -0.6 -0.1
-0.1 0.0 0.5 -0.4 -0.8 0.6 0.5 -0.6 0.4 -0.3 0.4 0.3 -0.7 -0.5 -0.1 -0.7 -0.6 -0.4 -0.1 0.0 -0.4 -0.1 0.6 0.3 0.2 -0.3 -0.3 -0.6 -0.4 -0.9 -0.1 -0.2 -0.3 -0.3 -0.6 0.4 0.3 0.6 0.2 -0.1 0.5 -0.6 -0.7 0.5 0.3 0.1 0.7 0.0 0.1 0.2 478.6 450.6 424.0 398.9 375.5 354.0 333.5 315.8 299.9 284.1 268.8 255.0 243.5 232.0 221.1 210.6 202.3 194.0 185.5 178.2 171.8 165.9 160.2 154.9 149.7 144.8 140.9 137.2 133.1 129.9 126.2 122.9 120.3 117.8 114.7 113.1 110.8 109.3 107.8 105.7 103.9 102.8 100.8 100.3 99.5 98.1 97.5 95.6 94.0 94.4
94.5 92.2 92.8 91.1 91.6 90.0 89.7 89.7 88.5 89.2 89.1 89.8 89.7 90.1 90.6 92.4 92.7 93.7 93.9 97.4 98.5 100.7 103.4 105.7 109.3 111.7 115.5 119.1 123.3 127.5 132.2 136.9 141.9 147.4 152.2 157.6 163.6 169.3 175.4 179.4 186.0 189.9 194.2 198.8 202.2 205.2 205.6 208.3 208.2 208.0 205.4 202.0 198.9 194.2 189.0 182.7 174.1 166.7 159.5 150.8 143.4 135.5 128.1 119.8 113.6 107.3 101.8 96.8 93.7 90.3 87.3 85.3 83.2 83.3 82.8 82.2 83.7 83.7 84.0 85.4 86.1 87.6 88.7 90.9 91.5 93.4 95.2 96.5 98.0 98.8 100.1 101.7 102.4 104.0 104.2 105.2 105.7 106.9 106.3 107.5
107.9 107.5 106.3 103.6 101.7 100.9 99.7 99.0 97.4 96.5 95.6 95.7 93.8 93.3 92.8 92.7 90.7 89.9 90.2 89.3 89.0 87.9 89.3 87.4 88.0 87.8 87.6 87.7 86.4 85.8 86.3 86.4 85.7 85.5 86.0 84.8 86.1 84.4 84.8 85.3 85.2 86.5 86.3 87.0 88.0 89.7 90.3 91.7 94.0 94.8 96.7 99.7 102.7 104.9 108.6 112.5 116.2 120.7 125.3 131.0 135.0 142.3 146.7 154.2 161.2 169.2 175.9 181.8 190.6 197.5 206.4 214.3 221.5 228.1 235.2 240.9 247.6 251.7 257.0 260.6 262.9 265.4* 265.7* 265.6* 262.7* 259.6* 254.0 248.8 239.9 230.3 218.8 207.2 192.8 177.0 160.8 143.7 125.4 107.7 89.6 73.1
57.5 42.7 29.0 18.7 10.1 0.8 -0.4 0.1 -0.4 -0.4 -1.0 -0.6 0.1 -1.5 0.3 -0.8 0.8 0.0 0.0 -0.3 5.5 9.1 13.1 18.3 22.3 26.9 29.4 33.5 36.7 39.6 43.0 45.8 48.6 51.1 53.3 55.5 57.2 59.1 61.0 63.3 63.8 64.9 67.7 67.9 68.6 69.8 69.8 71.4 72.0 72.9 73.4 74.4 75.9 75.4 76.4 77.3 77.3 77.2 78.4 78.8 78.3 78.6 78.7 79.6 80.2 80.6 81.4 82.5 83.4 85.3 84.7 86.0 87.8 90.0 92.4 94.2 96.6 98.0 101.5 105.2 108.0 111.0 113.7 119.3 123.9 129.0 133.3 137.7 144.2 148.8 155.0 160.8 165.9 172.3 176.6 183.3 187.0 191.7 196.4 200.1
203.3 205.7 206.8 207.1 207.7 205.0 204.0 199.7 196.0 191.0 183.9 178.0 170.7 162.6 155.1 146.5 137.9 130.1 122.6 115.1 110.1 102.9 99.5 95.8 91.9 88.7 86.2 84.3 83.4 83.6 82.4 82.9 83.9 84.2 85.1 86.2 87.2 89.2 90.4 91.7 92.8 94.7 95.8 96.6 98.8 98.7 101.3 102.0 103.0 103.7 105.5 105.7 105.8 106.6 106.8 108.1 107.3 106.8 105.3 103.7 101.7 101.4 99.8 98.9 96.4 96.4 95.7 94.9 93.5 94.4 93.1 92.0 90.5 89.7 90.7 90.3 88.3 89.3 89.0 87.8 87.5 87.2 86.7 87.8 86.3 86.0 86.5 86.8 85.9 84.9 85.5 84.9 84.1 85.2 85.1 84.9 84.9 86.7 86.5 87.0
88.0 89.5 90.1 92.3 93.5 95.3 97.4 99.3 103.1 105.5 108.5 112.0 116.6 121.6 125.5 129.8 135.3 140.8 147.1 153.7 160.4 167.9 174.8 182.5 190.1 197.3 205.7 213.1 220.8 227.2 234.8 241.3 246.6 252.8 256.8 260.6 263.8 264.5* 264.9* 265.4* 264.1* 261.4* 256.9* 251.7 243.5 234.0 223.6 211.1 198.0 182.5 166.2 149.2 131.1 113.4 96.0 78.8 62.5 48.1 33.8 22.4 11.8 3.9 0.2 -0.5 -0.5 0.1 -0.5 0.0 -0.1 0.0 -0.4 0.0 -0.2 0.2 0.4 0.2 2.3 6.7 11.4 15.3 19.6 24.2 28.7 31.2 36.0 38.4 41.7 44.4 47.1 50.9 51.9 54.4 55.9 58.5 59.6 60.9 62.7 64.5 65.1 66.6
67.0 70.4 70.0 71.1 71.5 73.1 73.0 74.9 74.6 74.8 75.8 75.5 77.1 79.0 79.0 78.2 78.5 77.9 80.1 79.5 80.0 80.9 81.5 81.4 83.3 83.3 85.0 85.2 87.8 88.4 90.0 92.5 94.0 96.5 100.4 102.1 105.9 108.1 112.6 115.5 120.5 124.6 129.5 134.8 139.5 144.8 149.7 155.0 162.1 166.8 173.0 177.9 183.4 188.9 193.1 197.0 200.3 204.1 206.1 206.7 207.4 207.0 206.6 203.2 200.1 196.0 190.7 184.2 178.0 170.2 163.3 154.2 146.0 138.4 130.5 123.6 115.9 110.4 104.4 99.4 95.1 91.2 89.7 86.4 84.7 84.4 82.4 83.8 83.1 83.5 83.8 84.6 85.7 87.6 88.8 89.3 91.0 92.9 95.6 96.3
97.0 98.7 99.5 101.1 101.8 103.3 103.6 104.4 106.7 105.9 106.4 107.7 108.4 108.8 107.8 105.4 104.2 102.4 101.5 100.2 98.7 98.4 96.8 96.3 94.9 93.8 93.3 93.1 93.2 91.6 90.8 90.2 90.2 89.5 89.2 88.8 88.2 86.8 87.5 87.1 86.8 85.9 86.2 86.0 85.8 85.6 84.7 85.3 85.2 84.2 85.5 84.9 85.3 86.0 85.7 86.0 87.4 88.2 88.7 89.6 90.6 92.4 93.8 96.8 98.7 100.6 103.9 107.2 110.6 113.9 117.6 122.4 127.4 131.9 138.1 142.3 150.4 156.9 164.0 169.8 178.1 184.6 192.3 200.3 207.8 215.6 222.5 229.9 237.9 242.6 248.6 254.3 258.9 261.7 264.4 266.2* 267.2* 265.6* 264.3* 261.1*
255.8* 251.1 243.4 232.6 223.1 211.6 197.6 183.2 166.1 149.2 131.2 113.6 96.3 78.0 63.1 47.7 33.5 22.0 12.4 3.8 1.2 0.8 0.1 0.1 -0.2 0.6 -0.3 0.7 0.3 -0.3 0.0 0.2 -0.4 0.1 2.0 6.3 11.1 14.5 19.1 24.0 26.4 30.4 35.1 38.1 40.9 44.0 47.0 49.7 50.8 53.9 55.6 57.5 59.4 61.0 62.6 64.9 65.4 66.8 68.3 68.8 70.0 71.3 72.6 71.9 73.3 74.0 74.6 75.4 75.5 76.3 76.9 78.1 78.6 78.5 79.1 79.9 78.6 78.6 79.7 81.0 80.7 80.5 82.1 83.2 84.5 85.3 86.2 87.8 89.5 91.3 93.9 96.1 98.4 101.3 103.6 107.7 111.4 114.4 119.6 123.4
127.6 132.2 137.1 141.8 147.5 152.6 158.6 165.3 170.3 175.2 181.5 186.8 189.5 194.7 199.0 202.2 204.4 206.1 207.4 208.3 207.2 204.8 202.3 198.1 193.9 187.8 182.6 175.8 166.7 159.9 151.9 143.5 134.8 128.3 120.8 114.1 108.1 102.5 97.1 93.7 90.2 87.4 85.6 84.1 83.2 82.4 82.8 83.1 83.8 85.2 84.1 86.4 87.2 89.4 91.0 91.6 93.3 95.1 96.4 97.6 99.1 99.8 101.6 101.9 103.3 105.5 104.9 104.9 107.2 107.5 107.5 108.0 108.4 107.9 105.6 103.6 103.2 101.5 99.5 99.6 98.0 98.0 96.0 95.6 94.1 93.2 93.0 92.1 92.2 90.2 90.4 89.9 88.2 89.0 88.7 88.2 88.2 88.3 86.7 86.4
86.7 86.1 85.7 85.4 86.5 84.7 85.8 86.0 85.0 85.3 85.3 84.9 85.3 86.5 86.8 87.7 87.4 88.9 89.4 90.6 93.1 93.8 96.2 98.1 100.8 102.4 107.0 109.5 112.5 117.4 121.2 126.2 131.7 136.1 142.7 148.5 155.5 160.7 168.9 175.0 182.3 191.1 196.9 205.0 213.1 221.9 227.8 234.7 241.1 248.0 253.0 258.1 261.1 264.5 266.5 266.2* 267.6* 265.4* 263.0* 260.0* 254.4 246.7 239.6 229.3 219.4 206.1 191.3 177.4 159.5 141.9 124.6 107.5 89.8 72.2 57.3 41.6 29.1 17.4 9.3 1.6 1.0 0.1 -0.1 0.7 0.1 -0.3 0.6 0.5 -1.0 -0.4 -0.5 -0.5 -0.1 0.3 1.2 5.7 10.7 15.5 20.5 23.5
28.1 30.9 35.1 40.1 41.2 44.7 47.1 50.2 52.2 53.6 56.9 57.8 59.8 62.1 62.2 63.6 66.0 67.2 68.0 69.5 70.0 71.3 72.2 72.6 74.0 73.6 75.5 75.1 76.1 76.5 77.5 77.1 78.3 77.7 77.5 79.2 79.2 78.9 79.1 80.8 80.7 81.2 81.9 83.5 84.3 85.7 87.5 87.6 89.9 91.8 93.0 95.6 97.9 101.2 104.8 107.4 111.1 114.7 118.1 123.0 127.2 132.0 137.6 141.7 147.8 151.9 158.7 163.8 169.4 174.7 180.3 185.5 190.2 195.4 199.9 201.8 204.2 206.2 208.3 207.4 206.7 205.3 202.8 199.2 195.3 189.6 183.0 176.7 169.9 162.2 153.7 145.6 137.4 129.5 122.8 115.0 110.3 104.5 99.3 95.1
91.9 88.7 86.0 84.8 84.4 82.4 82.1 83.3 83.8 83.6 85.0 86.3 87.2 88.4 89.7 91.7 92.5 94.2 95.6 97.8 97.6 99.7 100.4 102.0 103.0 104.5 105.0 105.5 106.2 106.3 107.1 107.6 107.9 107.5 106.9 105.0 103.8 102.2 100.9 100.0 99.0 97.1 97.3 95.5 95.2 93.8 92.0 92.7 92.1 90.9 90.5 89.5 89.3 88.4 89.2 88.7 88.0 88.1 87.3 88.4 87.3 86.6 87.7 85.9 85.3 85.4 84.3 85.2 85.6 84.4 84.9 84.9 84.3 85.7 85.7 86.7 87.0 86.7 88.3 89.8 90.9 93.2 94.2 96.4 97.8 100.4 104.7 105.4 110.0 113.5 117.1 121.9 126.4 131.3 137.2 143.6 148.1 155.4 161.8 170.0
176.5 183.0 191.2 199.4 207.0 213.5 221.9 227.7 234.9 242.1 247.4 253.4 258.2 261.5 264.3 266.5 268.1* 268.0* 266.3* 265.7* 261.2* 255.3 249.6 242.7 233.3 222.1 208.6 195.9 181.0 165.0 147.0 129.2 111.8 95.0 77.6 60.8 47.3 33.0 22.1 11.3 2.6 0.2 -0.4 0.5 -0.4 0.2 1.2 -0.6 0.1 0.4 0.2 -0.6 0.3 -0.1 0.3 0.4 4.6 9.3 13.9 18.2 22.2 26.1 29.8 33.6 36.8 40.3 42.9 45.7 47.4 52.0 53.4 55.2 57.7 58.6 61.7 62.4 63.9 65.1 66.6 67.3 69.3 70.3 71.1 71.8 72.5 73.2 72.9 74.5 75.5 75.2 76.2 76.3 75.9 77.8 76.9 78.1 78.7 78.6 79.4 79.7
80.6 80.2 80.9 82.1 81.9 83.7 85.0 85.0 87.1 89.9 90.2 91.5 94.4 96.0 99.5 101.5 105.1 108.1 112.1 116.1 118.6 123.4 129.0 133.8 138.0 142.7 149.5 153.7 160.6 165.6 170.7 175.7 181.8 186.5 190.4 195.3 199.0 202.1 205.1 207.7 208.1 208.0 206.9 205.2 203.5 199.4 194.8 190.0 183.0 176.8 168.6 162.0 153.6 145.4 137.2 130.3 122.9 116.6 109.2 104.5 100.0 94.1 91.8 89.0 86.6 84.7 84.1 82.5 83.2 83.1 83.6 83.1 84.7 85.9 87.2 88.2 91.1 91.4 92.4 94.2 95.6 97.6 97.9 98.6 100.8 102.1 102.8 104.0 104.9 105.2 106.2 107.1 107.2 107.0 109.0 108.1 107.6 106.1 104.8 102.5
101.1 99.8 97.8 97.9 96.8 95.1 95.1 94.0 93.3 93.0 92.0 91.7 91.2 90.6 89.9 89.8 88.8 88.2 87.1 87.8 86.7 88.0 87.0 86.8 86.4 86.2 86.2 85.2 85.6 85.4 85.4 85.2 85.3 85.3 85.4 84.8 86.2 85.8 86.8 87.0 88.4 89.1 89.7 92.5 92.9 95.2 97.6 99.8 101.6 105.3 108.7 111.3 115.3 119.3 123.7 129.0 133.0 138.7 145.7 151.0 158.7 165.0 171.5 179.4 185.7 192.8 202.0 208.8 217.8 224.5 229.9 237.4 243.6 248.9 255.2 259.0 263.0 265.6 267.7 268.1* 268.5* 267.2* 265.3* 260.8* 255.1 250.0 241.4 232.0 221.5 208.3 195.6 180.3 163.7 147.3 129.7 112.5 93.7 76.9 60.4 46.4
32.6 21.1 10.7 2.4 0.7 0.4 -0.2 -0.4 -0.1 -0.4 -0.1 -1.3 0.1 0.3 0.4 -1.7 -0.2 -0.4 1.1 3.6 6.7 12.7 16.3 20.5 24.7 29.1 32.9 35.3 38.5 43.1 46.3 48.9 50.8 53.2 54.8 56.9 58.2 60.3 62.2 64.3 64.5 66.5 67.4 69.2 69.3 70.3 71.3 71.7 73.5 72.5 73.8 74.8 75.0 75.6 76.9 77.3 77.4 78.0 77.7 78.9 79.6 80.0 79.6 79.7 81.0 79.9 82.0 81.8 83.1 84.3 85.4 86.3 88.4 90.6 91.9 94.1 95.7 98.4 100.8 103.2 107.1 110.8 113.7 117.4 122.3 125.6 131.6 136.1 141.2 146.5 151.8 157.8 162.3 168.4 173.4 179.0 183.9 188.3 192.9 196.1
201.2 204.2 205.0 206.7 207.9 207.7 206.5 204.2 202.7 197.7 193.3 187.4 181.1 174.3 167.2 158.6 152.1 142.4 135.3 127.8 121.0 114.5 108.1 102.5 96.7 94.5 90.4 88.1 85.9 84.6 84.3 83.4 82.9 83.3 84.9 85.1 86.0 86.4 87.8 88.5 89.7 91.3 93.2 95.9 96.3 97.3 99.0 100.1 102.1 102.8 103.7 105.1 105.6 105.1 107.5 107.5 107.3 108.3 107.6 108.2 107.2 106.1 104.4 102.4 101.5 100.8 99.2 98.6 97.2 96.3 95.2 94.0 93.7 93.2 92.9 92.2 90.8 89.5 89.2 89.4 87.9 88.1 88.2 88.4 87.8 87.6 87.6 87.4 86.6 85.8 86.7 85.9 85.2 86.6 85.7 85.5 84.9 85.2 84.1 84.9
85.4 85.9 86.6 88.4 87.4 89.8 89.7 91.7 92.8 95.6 95.6 98.6 101.4 103.2 106.8 110.9 114.3 118.6 122.9 127.4 132.1 138.1 143.1 150.3 156.1 161.8 168.2 175.9 183.4 191.0 198.8 205.1 213.6 220.6 228.3 235.1 240.7 246.4 253.1 257.4 261.5 264.4 267.8 268.6* 268.7* 268.3* 267.0* 263.4* 259.2* 255.4 247.7 239.6 230.1 218.9 205.5 191.9 176.5 160.2 141.8 125.7 107.3 89.9 73.0 57.6 42.6 29.9 18.1 8.9 0.4 1.0 -0.7 -0.8 -0.5 0.3 0.0 0.2 -0.7 -0.2 0.2 0.4 0.0 0.1 0.3 -0.2 4.0 8.4 13.3 17.5 21.1 26.6 28.9 33.2 36.1 39.9 42.9 46.0 49.3 51.3 53.8 54.8
57.6 58.8 60.1 62.8 64.5 65.2 66.6 67.2 68.0 69.6 70.2 71.9 72.5 71.9 74.4 74.0 73.9 75.6 75.7 76.9 77.1 77.0 77.9 78.5 78.6 79.5 78.1 79.7 80.4 80.9 81.0 81.0 82.6 82.7 83.9 84.9 86.4 87.5 89.4 91.1 92.8 95.7 98.9 100.2 102.9 106.0 109.8 113.3 118.0 122.1 124.6 130.2 134.8 140.0 144.6 151.5 155.6 161.9 168.1 172.1 176.4 182.2 187.3 191.4 195.6 199.6 203.0 205.2 206.4 207.5 208.0 207.8 205.3 202.8 199.1 194.1 190.2 184.4 176.5 170.4 162.5 154.8 147.7 138.0 131.4 124.9 117.2 110.1 105.2 100.3 95.1 92.7 89.7 87.0 85.2 84.5 82.7 83.4 83.5 83.5
84.1 84.7 86.2 86.9 88.3 89.6 90.7 92.2 93.9 95.4 96.5 97.8 100.0 100.8 102.9 103.2 103.4 105.9 105.3 106.3 106.7 108.8 108.4 108.8 108.4 108.0 107.7 106.3 104.2 103.7 102.0 100.5 98.4 98.4 96.3 96.0 95.3 95.0 93.8 91.8 92.7 91.8 90.7 89.9 90.6 89.1 88.3 88.6 87.7 88.0 87.8 87.6 86.8 86.0 86.4 85.7 85.9 85.7 85.5 85.2 85.0 85.4 85.1 85.6 85.1 84.8 85.5 86.5 86.9 87.3 88.4 89.7 90.3 92.0 93.9 94.1 96.2 98.5 101.2 104.0 106.8 111.0 113.9 117.5 122.2 126.5 131.8 136.4 142.9 149.4 154.8 161.5 167.9 175.4 183.0 189.7 196.5 205.0 212.1 219.2
226.4 233.1 239.6 247.4 251.3 256.8 260.3 265.1 268.0 269.5 269.9* 268.8* 268.9* 265.2* 263.4* 258.3 252.0 244.4 234.2 224.1 212.7 198.9 184.5 168.3 151.2 134.3 116.6 99.0 81.6 66.5 51.1 37.2 24.0 14.4 4.2 -0.3 1.1 -0.1 -0.2 0.4 -0.5 -0.1 0.4 -0.7 0.1 -0.8 0.2 0.4 0.4 0.0 -0.5 4.8 9.0 14.0 18.7 23.6 26.7 30.0 34.9 38.4 40.7 44.7 46.2 49.2 50.6 54.3 56.3 57.0 59.2 61.0 62.5 64.1 64.8 66.6 67.5 69.7 68.8 71.3 72.0 72.9 72.3 74.5 75.3 74.9 75.3 76.0 77.2 77.2 77.0 78.4 77.6 78.6 78.4 80.2 79.6 79.6 81.2 81.0 82.7 82.1
83.0 84.4 84.0 87.0 88.2 90.2 91.8 93.5 95.8 97.5 100.7 104.0 105.6 109.6 113.4 117.4 120.8 125.7 129.7 134.3 139.5 145.3 150.8 155.8 160.5 166.1 171.7 177.1 182.2 187.5 192.1 196.2 199.8 202.6 204.8 207.0 207.8 207.5 207.2 205.8 203.1 199.3 195.7 189.7 185.5 179.0 171.0 164.0 156.5 148.4 140.5 132.7 124.7 118.1 113.5 106.6 101.2 97.2 93.1 90.5 87.0 86.4 84.9 83.8 82.7 82.5 83.4 83.7 84.8 85.6 86.7 86.9 89.6 90.8 92.3 93.2 95.3 96.9 98.4 99.5 101.2 101.8 101.9 104.1 104.4 105.9 106.6 105.0 107.3 107.4 108.5 108.4 109.0 108.5 106.6 104.7 104.5 103.2 100.7 100.3
98.7 97.9 96.2 95.3 94.6 93.9 93.6 93.2 91.5 91.8 90.7 90.3 88.9 89.7 89.2 88.4 88.5 87.3 87.1 86.6 87.7 87.2 85.8 86.7 86.4 86.4 85.0 84.7 85.3 86.1 84.8 85.4 85.3 85.0 85.1 85.6 86.9 86.6 88.0 90.0 89.3 91.9 93.7 94.7 97.2 98.9 102.2 104.5 106.6 110.9 114.5 117.6 122.4 126.8 132.1 138.0 143.5 149.0 155.8 162.7 168.8 175.4 182.9 190.5 198.6 205.0 212.8 220.9 227.4 234.0 240.3 247.1 252.3 255.9 262.0 265.0 267.3 269.6 271.6* 270.8* 269.7* 267.0* 263.6* 259.1* 252.6 247.5 238.1 227.9 217.2 204.1 189.9 173.9 158.0 139.8 122.4 105.1 87.6 71.5 56.0 40.5
28.3 17.0 7.2 1.0 0.0 0.2 -0.1 0.0 -0.2 0.5 0.4 1.0 0.9 0.6 0.5 -0.4 -0.3 0.3 -0.6 1.4 6.6 11.1 16.0 20.6 24.2 28.3 32.1 35.6 39.9 41.9 44.9 47.9 50.5 52.0 54.4 56.8 58.0 60.2 62.1 64.1 64.2 65.5 67.3 68.2 69.2 70.7 71.0 72.4 73.6 73.6 74.5 74.9 75.5 75.7 77.1 77.3 76.9 77.7 78.3 78.1 78.6 79.2 79.2 79.6 80.3 80.9 81.0 82.8 83.0 83.7 84.9 86.0 87.1 88.4 90.2 92.0 94.3 96.7 98.7 100.7 104.4 107.3 110.4 113.3 117.9 122.5 127.1 131.7 135.6 140.7 146.3 150.9 155.7 161.5 167.6 172.1 177.1 182.6 187.9 192.0
196.7 200.3 202.2 204.8 206.6 208.5 208.3 207.3 206.0 204.4 199.8 196.4 190.9 186.4 178.6 171.7 164.8 156.8 149.2 141.5 133.8 126.1 119.9 112.8 107.5 101.8 98.3 94.3 91.6 88.5 86.5 84.5 83.6 84.1 82.9 83.6 84.3 83.9 85.5 86.4 87.8 89.2 90.1 91.7 92.8 95.1 95.4 98.2 99.0 100.3 101.3 103.2 103.5 104.8 105.4 106.1 106.5 107.8 107.7 107.6 109.0 109.7 108.7 108.4 105.7 105.0 102.1 101.3 99.6 98.9 97.8 97.6 95.8 95.4 94.4 94.2 93.0 92.0 91.3 90.5 90.6 89.7 89.4 89.5 88.4 88.4 88.4 86.4 87.2 86.5 86.7 85.8 85.5 85.4 85.7 86.1 85.5 85.5 84.4 85.2
84.8 85.9 84.8 85.4 86.3 86.1 87.0 86.9 88.0 88.9 90.9 91.7 93.6 95.0 98.1 100.0 101.8 105.4 108.7 111.3 115.8 119.6 124.3 128.3 132.2 138.7 144.9 149.8 157.8 163.3 170.7 176.9 183.9 191.7 199.3 206.3 214.1 220.9 228.1 234.3 242.0 246.8 253.4 256.9 262.0 265.9 269.4 270.8 271.8* 270.7* 269.9* 268.5* 264.9* 260.8* 255.5 249.5 239.0 230.2 219.6 206.4 192.7 176.4 160.7 145.2 126.3 109.4 91.6 75.7 59.2 44.3 31.6 19.1 9.0 0.4 0.3 0.5 0.7 0.9 0.5 -0.8 0.2 0.0 -0.3 0.2 -0.6 0.4 -0.2 0.6 0.9 -0.1 5.0 8.6 14.9 17.7 21.9 26.5 30.1 33.6 37.7 40.3
45.1 46.6 50.0 51.9 53.3 56.7 57.3 58.9 60.8 62.5 63.9 65.4 66.2 67.8 68.6 70.6 70.3 72.2 71.4 72.9 74.4 74.0 74.6 75.8 76.4 76.7 77.0 77.6 78.4 77.2 78.9 79.5 79.2 80.2 80.0 81.3 80.2 81.9 82.4 83.3 83.5 85.2 86.7 87.1 88.4 90.7 92.9 94.3 97.5 99.4 101.6 104.4 108.0 111.3 115.9 118.7 122.7 128.2 132.2 137.0 142.1 146.8 152.8 158.4 163.2 169.0 173.8 178.9 183.9 189.2 192.4 196.2 200.3 202.6 205.2 207.9 208.0 208.2 207.8 205.1 202.5 199.3 195.6 189.9 184.1 179.2 171.3 163.8 156.9 149.2 141.2 133.6 126.6 118.4 112.6 107.4 102.2 98.2 93.9 89.7
88.7 86.9 85.1 84.2 83.5 82.0 84.3 83.7 84.4 85.4 86.8 87.0 90.2 90.0 92.4 93.2 95.2 95.6 97.5 98.9 99.5 102.3 102.6 103.6 105.0 105.2 105.8 107.4 107.0 108.3 109.1 110.2 109.3 109.0 109.0 107.0 105.3 103.9 102.2 100.8 99.1 97.9 97.2 96.6 95.0 94.8 93.6 92.8 91.8 92.0 91.3 91.5 90.3 88.4 88.9 88.8 88.0 88.5 87.0 87.4 87.0 86.9 86.5 86.4 86.4 86.6 85.8 85.2 84.6 86.0 84.9 86.2 84.1 83.5 86.1 85.3 85.4 87.5 86.4 87.7 88.6 89.5 91.6 92.1 95.1 96.0 98.6 101.0 102.9 107.1 109.9 113.4 117.4 121.2 125.6 129.0 134.9 140.0 147.6 153.2
158.5 164.8 173.1 180.5 187.1 194.1 201.4 209.3 216.4 224.1 230.1 236.8 243.2 249.4 254.4 259.0 263.4 266.8 269.1 270.8 272.9* 272.1* 270.9* 268.2* 265.1* 261.2* 254.8 249.2 240.8 230.5 219.7 206.7 193.1 178.5 163.9 146.5 129.6 111.1 94.2 76.9 60.8 45.3 32.8 20.2 9.9 1.3 0.4 -0.1 0.3 -0.1 -0.2 -0.1 0.1 -0.6 -0.5 -0.7 -0.2 0.2 -0.2 0.3 0.7 -0.5 3.1 8.0 12.6 15.9 21.2 25.7 29.5 32.9 36.1 39.8 43.2 45.8 48.4 50.1 54.8 54.8 58.1 59.3 60.3 62.2 63.6 65.8 66.8 66.6 69.1 69.0 69.8 71.3 72.6 72.9 74.5 74.2 74.8 75.7 76.5 76.9 76.6 77.7
77.9 77.9 78.8 78.9 79.5 80.8 80.0 79.5 80.6 82.7 81.7 83.8 83.4 84.4 86.5 87.6 87.6 89.7 92.3 92.5 95.1 97.7 100.5 103.7 107.2 109.2 113.4 117.2 120.1 125.4 129.9 134.4 139.0 144.0 149.7 155.1 160.1 165.1 170.9 175.3 180.7 185.5 190.4 194.6 197.9 202.0 204.4 206.5 206.9 207.5 207.7 0.0 -0.9 0.5 0.3 -1.0 0.0 -0.1 0.7 -0.2 0.6 0.3 -0.6 0.5 0.3 -0.5 -0.1 0.1 -0.8 1.4 -1.0 -0.1 0.2 -1.1 0.4 -0.2 0.1 -0.3 -0.3 0.0 -0.2 -0.1 0.2 0.7 0.0 1.1 0.3 -0.1 -0.2 0.0 -0.4 0.3 0.3 -1.1 -0.1 0.8 0.5 -0.2 0.6 -0.7
-0.6 -0.9 0.0 -0.8 0.5 -0.5 -0.4 -0.4 -0.9 0.8 0.9 0.0 0.1 0.6 0.1 0.9 1.2 0.4 -0.6 0.3 0.4 -0.1 0.5 0.4 -0.2 0.2 -0.3 -0.9 0.4 0.0 -0.5 0.8 -0.1 -0.4 0.7 -0.4 0.7 -0.5 0.4 -0.3 1.0 -0.4 -0.8 0.1 0.5 -0.4 0.1 -0.7 0.2 -0.2 -0.4 0.4 1.0 -0.3 0.3 0.0 -0.8 -0.3 0.1 -0.1 -0.9 0.8 -0.4 0.0 -0.3 -0.1 0.1 0.3 -0.1 1.2 0.1 -0.7 0.1 -1.0 -0.3 -0.5 -0.4 -0.3 -0.4 0.0 0.3 0.3 0.4 -0.1 0.3 -0.5 0.2 0.2 0.0 -0.5 0.0 -0.1 -0.1 0.7 0.0 -0.7 -0.2 0.1 0.2 -0.4
0.3 -0.5 -0.4 -1.4 -0.9 -0.6 -0.3 -0.1 -0.2 0.6 0.1 -0.1 -0.7 0.0 -0.5 -0.1 1.1 0.0 -0.2 0.3 -0.3 0.4 -0.5 -0.1 0.0 -0.3 0.3 -0.5 0.4 0.6 0.4 -0.5 -0.1 0.8 0.2 -0.9 -0.2 -0.4 -1.0 -0.1 -0.2 -0.1 -0.3 0.2 -0.4 -0.2 0.0 -0.5 -0.1 0.0 -0.1 0.2 0.7 -0.2 -0.3 0.4 0.2 0.5 -0.6 0.0 -0.3 -1.3 0.4 -0.1 0.7 0.5 0.4 0.8 -0.2 0.2 0.0 -0.3 -0.2 -0.3 -0.3 0.1 0.0 0.3 0.1 -0.1 0.4 -1.7 -0.2 0.3 -0.6 -0.1 0.3 -0.6 0.1 0.0 0.2 1.0 0.3 0.4 0.4 -0.2 0.2 0.8 0.1 -0.1
