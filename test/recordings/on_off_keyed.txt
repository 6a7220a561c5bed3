-0.2 0.2 -1.1 0.1 -0.5 0.4 0.1 -0.8 -0.1 0.9 -0.2 -0.1 0.0 0.1 0.0 -0.1 0.6 -0.5 0.8 -0.2 -0.8 -0.1 0.6 -0.2 -0.4 0.6 0.1 -1.2 0.5 -0.2 1.0 -0.6 0.6 0.4 -0.1 -0.4 0.0 -1.1 0.6 -0.1 0.6 -0.1 0.3 -0.2 -0.3 1.3 -1.2 0.0 -0.8 0.6 -0.8 0.1 -0.6 0.4 -0.7 0.8 0.1 -0.8 0.6 0.4 0.2 0.2 0.3 -0.4 -0.1 -0.6 -0.3 0.9 -0.5 -0.4 -0.2 -0.2 0.0 0.1 0.4 1.1 -0.5 -0.2 -0.5 0.8 -0.7 0.9 -0.4 -0.6 -0.1 -0.5 0.8 -1.0 0.6 -0.2 0.6 0.6 0.3 1.2 -0.5 0.1 -1.1 -0.4 -0.8 0.5
0.0 0.0 -0.9 -0.2 -0.3 0.6 0.2 -0.7 -0.3 -0.1 0.5 0.3 0.7 -0.9 1.2 0.2 0.9 0.4 -0.8 0.2 -0.1 0.4 0.1 -0.3 -0.1 0.3 0.0 1.2 -0.4 -0.6 -0.2 0.7 -0.2 0.0 -0.2 0.4 0.1 -0.4 0.0 0.8 1.3 -0.2 -1.2 0.6 0.1 0.5 1.2 0.3 -0.6 0.2 -0.8 0.4 0.7 -0.1 -0.2 -0.5 -0.1 0.0 -0.4 -0.8 -0.3 -0.4 0.0 -0.3 0.0 0.2 0.2 0.1 0.4 -0.2 0.4 0.5 0.4 0.5 0.4 -0.5 0.2 1.1 -0.9 0.2 0.6 -0.6 -0.1 -0.1 0.1 0.2 -1.0 -0.5 -0.5 -0.3 0.5 -0.2 -0.1 0.0 -0.4 -0.3 -0.1 0.3 0.6 -0.7
-0.2 -0.1 -0.4 0.2 0.4 0.3 -1.1 -0.3 0.3 -0.5 0.1 -0.6 0.1 0.1 0.2 0.2 -0.4 -0.1 -0.3 0.5 0.0 0.5 0.3 0.2 0.8 -0.3 -0.1 -0.6 -0.8 -0.4 -0.2 0.5 -1.1 1.1 0.2 0.2 0.5 0.4 0.2 -0.1 -0.6 -0.2 0.5 -0.1 -0.2 0.6 0.8 0.7 0.1 0.1 -0.2 0.7 0.5 0.0 0.4 -0.8 0.3 0.8 -0.3 -0.2 -0.7 0.2 0.5 0.8 -1.2 0.5 0.2 -0.6 0.3 -0.6 -0.1 -0.4 0.1 0.4 0.9 0.1 0.7 -0.4 -0.2 0.5 -0.1 0.1 -0.3 0.6 -0.4 0.1 0.2 -0.8 0.8 -0.6 -0.5 0.1 0.1 0.3 0.1 0.4 0.1 -0.2 0.0 -0.2
0.6 0.7 0.0 -0.4 -0.5 0.0 -0.5 -0.7 0.1 0.1 0.3 -0.5 0.0 0.0 -0.8 0.3 0.2 1.2 0.1 -0.1 0.6 0.1 0.5 -0.2 0.1 0.5 0.3 0.1 -0.5 0.2 0.0 0.4 0.1 0.5 0.0 0.1 0.3 -0.5 -0.2 -0.3 1.0 0.0 0.3 0.3 -0.1 -0.8 0.5 -0.2 0.4 -0.7 -0.2 0.6 0.7 -0.7 -0.7 0.0 0.4 0.1 0.2 -0.5 0.3 0.6 -0.2 -0.7 -0.4 0.4 -0.9 0.0 -0.5 -0.1 -0.1 0.0 0.8 0.2 0.7 -0.1 -0.2 0.2 -1.4 0.0 0.1 -0.6 0.2 -0.3 -1.2 -0.1 -0.5 -0.3 -0.1 0.6 0.1 0.0 0.2 -0.9 0.6 -0.5 0.2 -0.6 -0.5 -0.2
0.9 0.3 -0.3 -0.1 -0.6 0.0 -0.3 0.4 -0.7 -0.2 -0.4 -0.4 0.4 0.1 0.3 0.6 0.6 -0.7 0.3 -0.9 0.0 1.0 -0.1 -0.2 0.1 0.0 0.0 -0.4 0.5 0.4 -0.1 0.2 0.3 0.5 0.2 0.3 -0.1 -0.5 -0.2 0.5 0.5 0.1 -0.3 0.2 0.8 0.7 -0.3 0.0 -0.7 -0.6 0.1 0.0 0.5 0.6 0.4 0.7 -0.3 -0.6 0.3 1.3 0.2 -0.6 0.1 0.7 -0.5 0.4 -0.3 0.6 0.4 0.2 1.0 -0.2 -0.3 0.9 -0.4 1.1 0.0 -0.5 0.0 0.1 0.1 -0.1 0.5 -1.2 -0.3 -0.1 0.9 -1.0 -0.2 -0.6 -0.3 0.3 0.2 0.7 -0.3 0.1 0.6 0.5 -0.2 0.6
-0.5 0.9 0.1 -0.1 0.1 0.4 0.9 -0.1 -0.2 0.3 -0.4 -0.8 0.4 -0.2 0.6 -0.5 -1.4 0.1 0.1 0.8 0.3 0.2 0.3 -0.2 0.0 -0.7 0.3 -0.4 -0.2 0.3 0.5 -0.5 1.0 -0.3 0.4 0.5 0.1 0.1 0.9 0.4 0.2 -0.9 -0.4 0.6 0.1 -0.5 -0.3 -0.2 0.3 0.2 479.7* 436.1* 397.4* 360.0* 326.3* 296.2* 266.9* 240.8* 217.1* 195.7* 177.6* 160.4* 145.0* 131.4* 120.3* 109.7* 101.3* 94.0* 87.7* 83.4* 79.3* 75.8* 71.6* 71.5* 69.6* 68.1* 67.9* 68.3* 68.4* 68.6* 68.8* 69.5* 70.6* 71.0* 71.5* 72.6* 73.8* 74.9* 76.7* 75.6* 77.2* 77.6* 78.3* 79.3* 79.7* 79.4* 79.5* 79.4* 80.3* 81.2*
80.6 81.3 81.5* 81.5* 81.9* 81.5* 81.2* 81.2* 82.4* 81.9* 82.0* 82.7* 82.1* 83.5* 83.1* 82.7* 82.8* 83.8* 82.9* 83.3* 83.9* 84.2* 84.5* 85.1* 85.2* 85.9* 87.3* 87.9* 88.3* 90.6* 90.0* 92.5* 94.5* 96.5* 98.2* 100.3* 103.4* 106.0* 109.5* 111.3* 116.8* 120.3* 125.7* 130.4* 135.6* 140.6* 146.9* 152.8* 159.6* 166.2* 172.9* 181.7* 188.5* 194.8* 203.9* 210.5* 218.6* 225.8* 233.0* 240.1* 246.0* 251.1* 256.8* 261.2* 265.1* 266.3* 267.2* 267.6* 266.9* 263.6* 259.8* 255.0* 247.7* 239.2* 228.6* 216.6* 203.5* 188.7* 172.4* 155.6* 137.6* 119.3* 100.9* 82.3* 65.2* 50.3* 35.6* 22.9* 11.4* 2.7* -0.3* -0.4* -0.3* -0.7* 0.0* 0.6* -0.4* 0.0* -0.5* 0.3*
0.9* -0.6* -0.1* 5.0* 11.7* 19.2* 26.1* 35.4* 44.6* 53.8* 62.7* 71.7* 81.6* 91.2* 102.0* 113.7* 123.8* 134.0* 146.2* 155.5* 167.6* 177.3* 187.8* 197.6* 206.5* 215.4* 222.4* 228.8* 234.1* 237.9* 241.2* 243.6* 243.5* 242.1* 239.4* 233.3* 226.3* 216.7* 206.7* 195.8* 181.2* 165.7* 149.6* 131.3* 114.3* 96.5* 79.0* 64.1* 49.1* 34.8* 23.0* 11.9* 4.0* 0.4* 0.8* 0.8* 0.2* -0.1* -0.4* -0.3* 0.3* 0.3* 0.0* 0.8* 0.3* 2.6* 9.0* 16.1* 23.0* 30.6* 39.4* 47.3* 56.1* 65.9* 74.5* 84.9* 94.1* 105.0* 114.7* 124.0* 136.0* 145.8* 155.5* 167.1* 177.4* 186.8* 196.8* 206.5* 215.5* 223.1* 230.0* 235.8* 238.7* 243.0* 245.6* 244.8* 245.6* 243.2* 238.1* 232.4*
224.3* 215.3* 204.0* 191.0* 176.0* 160.9* 143.7* 126.9* 108.7* 90.2* 73.1* 57.7* 42.6* 29.7* 18.2* 7.9* -0.8* -0.6* 0.3* -0.5* 0.6* 0.0* 0.3* -0.4* 0.0* -1.5* -0.1* 0.3* -0.4* -0.4* 0.0* 1.9* 6.3* 11.9* 15.4* 21.3* 24.4* 28.9* 33.9* 36.5* 39.7* 43.8* 46.3* 49.0* 51.7* 54.0* 56.0* 58.0* 61.1* 61.7* 64.0* 64.2* 66.5 66.8 68.3 69.9* 70.3* 70.4* 72.0* 72.9* 74.0* 74.0* 75.0* 75.8* 75.5* 76.9* 77.1* 78.2* 78.5* 78.9* 78.3* 79.9* 80.2* 80.4* 81.2* 81.4* 82.8* 83.8* 84.6* 85.0* 87.2* 88.1* 88.6* 90.5* 91.5* 94.2* 96.8* 99.4* 101.2* 103.4* 107.4* 111.7* 114.9* 119.6* 123.8* 128.9* 133.6* 138.5* 144.9* 152.1*
157.0* 163.1* 172.1* 178.5* 185.4* 193.0* 200.2* 209.0* 216.3* 223.4* 230.7* 237.6* 244.7* 250.0* 256.0* 259.3* 263.1* 265.9* 267.5* 268.3* 268.3* 266.4* 262.0* 258.5* 251.8* 244.8* 234.5* 223.3* 211.6* 197.4* 181.5* 165.1* 147.6* 129.5* 110.1* 92.2* 75.3* 58.8* 43.2* 28.9* 18.5* 7.5* -0.5* 0.8* 0.6* 0.5* 0.4* 0.3* -0.5* 0.0* 0.2* 0.3* 0.2* -0.5* -0.3* -0.2* 6.1* 13.1* 20.4* 28.8* 38.1* 46.7* 56.1* 64.3* 74.7* 85.4* 94.2* 105.1* 115.4* 127.6* 137.8* 148.4* 159.5* 170.0* 180.8* 191.0* 200.4* 209.0* 217.4* 224.8* 231.3* 235.0* 240.1* 242.6* 243.9* 243.4* 241.6* 238.3* 232.9* 225.8* 216.4* 205.7* 193.7* 179.3* 164.7* 148.2* 130.7* 113.1* 96.3* 79.1*
64.3* 48.5* 34.0* 22.1* 11.5* 3.0* -0.2* 0.0* -0.3* 0.4* 0.3* 1.0* -0.7* 0.3* -0.2* -0.8* -0.2* -0.8* 1.8* 9.7* 16.0* 23.6* 31.0* 37.6* 47.0* 55.5* 64.7* 73.2* 82.3* 94.2* 103.9* 113.6* 123.6* 134.4* 144.2* 155.9* 166.0* 176.1* 186.1* 196.0* 205.3* 213.6* 222.2* 228.8* 234.7* 239.2* 244.0* 246.5* 247.2* 245.4* 244.1* 241.0* 235.1* 228.6* 218.8* 208.7* 196.2* 180.8* 166.5* 150.1* 132.7* 114.8* 98.3* 80.1* 64.0* 47.6* 33.2* 21.7* 11.5* 2.1* 0.3* 0.4* -0.2* 0.0* -0.4* 0.5* 0.9* 0.2* -0.3* -0.4* -0.1* 0.4* -0.4* 0.7* -0.6* 4.0* 9.5* 14.5* 18.0* 23.1* 28.2* 31.7* 33.9* 38.8* 43.2* 44.6* 48.5* 49.6* 53.9* 54.9*
57.8* 59.8* 59.7* 62.0* 64.3* 64.8* 66.8 67.5 69.7* 69.7* 70.5* 72.1* 73.2* 73.3* 74.2* 75.0* 75.1* 75.4* 76.9* 77.0* 77.0* 78.7* 79.0* 79.3* 79.3* 80.0* 80.9* 81.3* 81.2* 81.8* 83.1* 83.8* 85.1* 85.1* 87.2* 88.9* 89.9* 91.1* 93.3* 94.2* 96.8* 100.5* 101.3* 104.5* 108.8* 111.6* 115.5* 119.4* 125.3* 129.0* 134.3* 139.1* 146.3* 152.1* 158.8* 166.1* 172.4* 179.0* 186.5* 194.6* 202.9* 209.3* 217.3* 224.8* 232.3* 238.3* 245.3* 251.3* 256.1* 260.4* 264.4* 267.1* 269.1* 268.5* 269.0* 266.5* 262.8* 258.6* 252.2* 245.1* 236.6* 224.3* 212.5* 199.7* 184.0* 168.1* 149.6* 132.2* 112.6* 95.3* 78.5* 62.0* 46.7* 31.9* 19.2* 8.9* -0.6* 0.7* 0.6* -0.5*
0.9* -0.7* 0.3* -0.4* -0.9* 0.2* -0.6* 0.6* -0.4* 0.1* 3.5* 11.2* 18.5* 27.3* 35.5* 44.0* 52.9* 63.3* 71.6* 81.7* 92.4* 102.5* 112.2* 123.7* 134.3* 144.8* 156.2* 166.2* 177.0* 186.7* 197.7* 205.9* 214.7* 222.3* 229.2* 234.5* 239.4* 242.3* 242.9* 244.7* 242.7* 241.1* 236.3* 229.8* 220.8* 211.4* 200.5* 187.9* 173.0* 158.9* 141.5* 123.9* 105.9* 88.9* 72.2* 56.3* 42.0* 29.4* 16.8* 8.1* 0.7* -0.7* -0.1* -0.2* -0.6* 0.5* -0.2* 0.6* 0.2* -0.1* 0.1* -0.2* -0.8* 4.3* 10.5* 18.0* 24.0* 33.2* 41.3* 49.3* 57.1* 67.3* 76.2* 86.1* 96.2* 105.8* 116.5* 126.9* 138.1* 147.8* 159.6* 168.2* 179.0* 189.6* 197.8* 208.0* 216.3* 223.4* 230.4* 237.1*
240.8* 244.7* 247.0* 248.2* 245.8* 243.9* 240.1* 235.0* 228.2* 219.3* 208.0* 196.5* 181.7* 166.8* 149.6* 133.2* 114.7* 97.9* 80.5* 64.5* 47.9* 33.6* 22.2* 11.3* 2.0* -0.7* 0.4* -1.0* -0.2* 0.5* -0.1* 0.2* 0.2* 0.3* 0.5* 0.3* -0.2* -0.6* -0.1* -0.3* 3.3* 8.6* 13.1* 17.1* 22.0* 26.3* 30.2* 35.0* 38.3* 41.6* 44.0* 46.2* 49.9* 53.3* 54.9* 57.1* 58.9* 61.0* 62.4* 64.8* 65.2* 66.4 68.4 69.2 70.2* 71.0* 71.6* 72.6* 73.5* 74.0* 73.7* 76.0* 75.7* 76.2* 76.9* 77.3* 77.7* 78.6* 79.6* 79.4* 80.3* 79.8* 81.3* 80.9* 82.4* 82.4* 83.2* 83.7* 84.7* 86.3* 87.1* 88.9* 91.1* 91.8* 94.0* 96.2* 98.3* 101.1* 104.1* 107.6*
110.2* 114.1* 118.2* 123.2* 126.8* 132.4* 138.1* 143.7* 149.1* 155.3* 161.5* 169.0* 176.2* 182.9* 191.6* 198.8* 206.3* 213.7* 221.7* 228.5* 235.9* 241.9* 248.8* 252.9* 258.1* 263.6* 266.4* 269.0* 269.0* 270.0* 269.1* 266.8* 262.7* 258.5* 251.5* 242.7* 235.1* 222.9* 210.8* 195.8* 180.2* 164.5* 147.0* 128.1* 110.3* 91.4* 73.6* 58.6* 42.3* 29.6* 17.8* 7.2* 0.8* 0.2* 0.1* 0.0* 0.2* 0.2* -0.5* 0.0* -0.2* 1.4* 0.6* -0.4* 0.3* -0.9* 4.0* 12.3* 19.2* 27.9* 35.5* 44.7* 53.7* 61.8* 72.2* 83.5* 92.3* 103.7* 114.6* 124.4* 135.6* 146.1* 156.4* 167.6* 177.9* 187.3* 197.2* 205.8* 214.7* 222.5* 228.7* 234.0* 239.8* 243.4* 244.2* 245.2* 243.9* 240.3* 238.5* 231.7*
223.2* 215.2* 203.8* 191.5* 177.0* 161.4* 145.4* 127.4* 110.2* 92.1* 75.2* 59.8* 45.0* 30.8* 20.0* 10.3* 0.9* -0.2* 0.9* -0.4* 0.3* 0.4* 0.1* 0.1* 0.3* 0.1* 0.1* -0.7* 0.1* 0.7* 8.5* 15.9* 22.8* 28.9* 38.5* 46.4* 54.5* 63.5* 73.9* 82.6* 92.7* 102.8* 113.4* 121.9* 134.3* 143.8* 154.5* 165.4* 175.6* 184.3* 195.4* 204.3* 212.5* 220.7* 227.4* 234.8* 240.4* 243.4* 246.3* 247.3* 247.8* 246.2* 243.8* 240.0* 233.4* 225.3* 214.6* 204.2* 190.4* 175.9* 160.9* 143.8* 127.6* 108.8* 90.9* 74.4* 57.3* 43.3* 30.3* 17.7* 7.5* 0.6* -0.6* 0.2* -0.3* 0.1* -0.4* 0.3* 0.3* 0.9* -0.2* 0.2* -0.9* -0.4* 0.1* -0.7* -0.1* 3.4* 9.0* 13.8*
18.0* 23.0* 26.7* 31.1* 35.2* 38.9* 42.3* 46.0* 47.7* 50.6* 52.2* 55.8* 56.9* 59.0* 60.8* 62.9* 64.0* 65.4* 66.8 67.8 69.0 69.5* 70.6* 71.2* 73.0* 73.8* 74.4* 74.9* 75.1* 76.3* 75.8* 75.9* 77.1* 79.0* 78.8* 80.0* 79.3* 80.6* 81.3* 81.5* 81.7* 82.7* 82.6* 84.4* 83.8* 85.0* 86.4* 87.3* 89.9* 90.9* 91.9* 95.0* 96.9* 98.4* 101.9* 104.5* 106.8* 110.1* 114.2* 118.7* 123.2* 127.8* 131.8* 136.4* 142.2* 149.7* 155.8* 162.4* 168.6* 175.7* 183.2* 190.6* 197.9* 205.0* 212.3* 220.6* 227.6* 235.4* 240.8* 246.5* 252.1* 258.0* 263.1* 265.6* 267.9* 270.0* 271.1* 270.3* 268.3* 265.3* 260.2* 254.5* 247.4* 239.2* 226.8* 215.7* 202.8* 187.7* 171.7* 154.5*
136.3* 118.9* 101.1* 82.4* 65.9* 50.3* 35.0* 22.5* 10.8* 3.0* 0.9* -0.1* 1.0* 0.4* -0.9* 0.2* 0.1* 0.3* 0.3* -0.2* 0.6* 0.2* 0.9* -0.1* 5.3* 15.1* 22.4* 29.5* 38.7* 47.5* 57.6* 66.3* 77.0* 86.2* 97.3* 106.9* 117.3* 128.9* 139.2* 150.3* 159.9* 170.8* 181.4* 192.4* 201.1* 208.9* 216.3* 226.1* 231.8* 236.3* 241.6* 244.5* 246.7* 245.9* 244.2* 242.0* 236.3* 230.6* 222.4* 213.0* 201.3* 188.4* 174.2* 159.4* 142.7* 125.5* 108.3* 91.1* 74.2* 59.1* 43.5* 30.4* 18.3* 9.3* 1.3* -1.5* 0.4* -0.5* 0.2* 0.0* -0.6* -0.7* -0.1* 1.3* -0.6* -0.2* -0.1* 0.7* 8.0* 15.6* 21.9* 29.9* 37.6* 47.0* 54.8* 64.2* 73.0* 83.2* 92.5* 102.1*
113.7* 122.0* 133.5* 143.6* 153.8* 165.7* 175.1* 184.8* 194.3* 204.1* 212.7* 220.6* 227.6* 235.0* 239.7* 243.8* 246.3* 248.2* 249.3* 247.5* 245.6* 241.0* 235.4* 227.9* 218.2* 207.5* 195.1* 181.4* 167.0* 149.8* 131.5* 115.6* 96.8* 79.3* 63.2* 47.8* 34.0* 21.5* 10.8* 2.5* 0.8* 0.0* 0.8* 0.5* 0.6* 0.1* 0.1* 0.4* -0.5* 0.0* -0.6* 0.5* 0.1* 0.3* -0.2* 0.8* 6.6* 10.8* 15.7* 20.4* 25.0* 29.0* 32.5* 36.3* 40.8* 43.4* 46.4* 48.9* 52.3* 54.4* 56.1* 57.5* 61.1* 61.6* 62.8* 64.6* 65.6 67.3 68.2 68.9* 70.8* 70.9* 71.2* 73.1* 73.4* 73.8* 74.2* 75.3* 76.0* 76.6* 77.2* 78.6* 79.0* 79.1* 79.7* 79.6* 79.6* 81.0* 81.9* 81.4*
82.0* 82.7* 83.2* 85.0* 85.2* 87.5* 88.9* 89.5* 91.0* 92.4* 95.2* 96.9* 98.5* 101.4* 105.0* 107.7* 111.6* 115.2* 119.9* 123.5* 128.8* 133.8* 139.3* 144.2* 150.5* 158.0* 163.1* 169.8* 177.2* 183.8* 191.4* 199.1* 206.7* 214.9* 221.2* 228.9* 236.0* 242.2* 248.8* 255.1* 258.4* 262.6* 266.2* 268.7* 270.2* 271.2* 271.3* 269.9* 265.6* 260.3* 256.3* 248.4* 239.6* 230.2* 217.9* 204.7* 189.8* 174.8* 157.9* 139.4* 121.4* 104.1* 85.3* 68.3* 52.0* 37.6* 25.0* 13.2* 4.0* 0.3* -1.0* 0.0* 0.0* -0.8* 0.4* 0.0* -0.3* 0.3* 0.5* 0.4* -0.3* 0.0* 1.2* 3.4* 11.6* 19.5* 28.4* 36.5* 45.2* 54.0* 64.2* 73.4* 83.2* 93.6* 104.3* 114.5* 125.3* 136.3* 146.2* 157.2*
167.9* 178.5* 188.5* 197.6* 206.3* 215.1* 222.6* 230.1* 235.7* 240.1* 243.0* 245.1* 246.7* 246.3* 244.0* 240.0* 235.1* 226.9* 219.7* 209.6* 197.0* 183.5* 168.5* 153.1* 135.4* 118.2* 101.3* 83.3* 67.8* 52.3* 38.0* 25.1* 15.3* 4.9* 0.1* 0.4* 0.0* 0.5* 0.0* 0.1* 0.0* 0.3* -0.3* 0.4* 0.5* -0.5* -0.7* 1.6* 8.7* 16.6* 23.9* 32.7* 40.7* 47.6* 57.0* 66.1* 76.4* 85.6* 95.5* 104.7* 116.3* 125.0* 136.0* 145.9* 156.4* 167.3* 176.9* 187.7* 197.2* 206.1* 214.9* 223.0* 230.1* 235.2* 241.2* 245.4* 247.7* 249.3* 250.3* 248.8* 245.9* 242.3* 236.1* 229.0* 218.8* 208.6* 194.7* 181.5* 167.4* 149.7* 133.0* 115.4* 98.1* 81.2* 64.9* 48.6* 34.8* 22.6* 11.9* 2.1*
0.7* -0.7* 0.1* -0.7* -0.2* -0.4* 0.9* 0.8* 0.4* 0.1* -1.0* -0.8* 0.1* 0.4* 0.3* -0.4* 4.5* 10.1* 15.7* 19.6* 23.7* 27.9* 32.3* 36.0* 38.8* 43.6* 46.1* 48.9* 51.0* 54.2* 56.3* 57.5* 60.2* 61.1* 62.1* 64.9* 65.3* 66.8 67.7 69.2* 70.0* 71.2* 72.2* 73.6* 73.7* 74.5* 75.1* 75.9* 76.6* 76.8* 76.7* 77.3* 78.4* 78.6* 79.1* 79.5* 79.8* 81.1* 81.4* 80.9* 82.2* 82.8* 83.3* 84.9* 85.5* 86.4* 87.1* 89.4* 90.5* 92.2* 93.5* 96.7* 96.7* 100.0* 102.6* 105.8* 109.2* 113.1* 117.1* 121.5* 126.6* 131.1* 136.0* 141.4* 147.5* 153.8* 159.5* 167.4* 173.4* 180.9* 186.6* 195.3* 202.5* 210.9* 218.2* 225.1* 232.3* 238.6* 244.6* 251.5*
255.6* 260.6* 264.2* 267.5* 270.0* 271.8* 271.2* 271.2* 267.8* 265.1* 260.5* 255.3* 248.3* 237.6* 228.5* 217.5* 203.4* 189.6* 173.4* 156.1* 137.5* 119.8* 102.8* 83.8* 66.6* 51.0* 37.2* 23.6* 11.5* 2.4* 0.3* 0.6* 0.8* 0.3* 0.2* -0.5* -0.3* -0.7* -0.1* 0.2* 0.0* -0.5* 0.3* 0.5* 3.9* 9.8* 17.5* 26.4* 35.8* 44.9* 53.9* 63.0* 72.8* 82.5* 92.5* 102.7* 115.3* 124.3* 135.4* 146.1* 157.0* 167.0* 177.9* 188.4* 196.7* 205.8* 214.1* 222.1* 228.6* 235.3* 240.3* 244.3* 246.7* 247.0* 247.0* 244.8* 242.0* 237.1* 230.8* 222.4* 212.1* 201.7* 188.2* 173.2* 157.5* 142.2* 123.8* 107.7* 90.8* 73.6* 57.9* 43.2* 29.4* 18.3* 7.3* 0.4* 0.3* 0.1* 0.5* -0.1*
-0.8* 0.7* 0.0* -0.3* -0.3* -0.2* 0.1* -0.6* 0.1* 5.3* 12.9* 19.8* 28.0* 35.3* 44.3* 52.6* 62.2* 71.1* 80.9* 89.9* 99.8* 110.2* 119.9* 130.6* 141.7* 151.0* 161.6* 172.2* 183.0* 193.0* 201.0* 209.9* 218.5* 225.6* 231.7* 238.7* 243.4* 247.0* 249.6* 250.5* 249.9* 248.9* 245.5* 240.9* 234.0* 226.7* 217.1* 205.5* 192.8* 178.9* 163.6* 146.9* 129.4* 112.4* 94.3* 77.9* 60.9* 46.1* 32.9* 19.0* 8.9* 0.5* -0.1* -0.4* -0.5* -0.3* -0.5* 0.0* -0.3* -0.1* 0.0* 0.3* -0.3* -0.2* 0.2* -1.1* 0.0* -0.4* 5.1* 9.5* 14.1* 19.7* 23.3* 27.5* 32.2* 34.9* 39.4* 43.1* 45.2* 49.1* 51.1* 53.3* 55.0* 58.5* 60.4* 61.2* 63.2* 63.5* 65.8* 67.2
67.8 68.9* 70.1* 70.7* 71.1* 73.1* 73.9* 74.5* 75.2* 76.0* 75.9* 75.2* 77.2* 77.5* 77.7* 79.0* 78.7* 79.1* 81.3* 80.4* 81.1* 81.8* 82.4* 82.7* 83.7* 84.2* 84.9* 86.1* 87.6* 89.0* 90.3* 91.0* 93.4* 95.7* 97.5* 100.4* 102.9* 106.3* 107.8* 112.5* 116.8* 120.7* 124.5* 129.4* 134.4* 140.1* 146.0* 151.4* 158.5* 164.7* 170.3* 178.1* 185.4* 192.5* 200.3* 207.7* 215.1* 222.4* 229.8* 236.2* 243.2* 248.1* 254.6* 259.2* 263.5* 267.3* 269.5* 270.0* 271.6* 272.0* 270.6* 268.0* 264.1* 259.7* 252.9* 244.5* 235.3* 225.4* 212.7* 199.1* 184.0* 167.9* 150.4* 132.4* 114.3* 96.3* 80.0* 62.7* 46.8* 32.5* 19.2* 9.5* -0.8* 0.5* -0.2* -0.7* 0.7* -0.5* -0.1* -0.1*
-0.7* 0.2* -0.7* -0.1* -0.6* 0.8* 0.0* 4.8* 11.5* 19.9* 28.4* 36.8* 45.5* 55.4* 64.5* 74.1* 84.5* 93.0* 104.2* 115.5* 125.7* 136.5* 146.6* 157.8* 169.1* 178.5* 188.2* 198.1* 207.8* 215.3* 222.5* 230.2* 235.7* 240.8* 243.5* 246.3* 247.8* 247.9* 246.9* 243.5* 238.6* 232.2* 224.3* 214.5* 203.3* 190.0* 175.9* 161.4* 143.8* 127.1* 109.9* 92.9* 75.6* 59.8* 44.8* 31.3* 19.6* 11.3* 0.5* 1.2* -0.6* 0.1* 0.0* 0.3* -0.2* -0.5* -0.3* -0.2* -0.7* 0.0* 0.0* -0.7* 2.6* 10.6* 17.1* 24.9* 32.9* 41.2* 50.4* 59.1* 69.1* 77.3* 87.3* 96.7* 107.6* 116.5* 127.1* 137.7* 149.6* 159.7* 169.9* 179.0* 188.1* 198.6* 207.9* 215.5* 224.5* 231.6* 235.9* 241.7*
245.9* 248.9* 250.7* 251.3* 250.2* 249.3* 243.9* 238.2* 232.4* 223.7* 212.5* 200.9* 187.6* 172.3* 156.9* 141.1* 122.9* 105.8* 88.4* 71.4* 55.9* 41.0* 28.3* 16.2* 5.7* 0.8* 0.1* 0.2* 0.1* -0.2* -0.5* 0.6* -0.4* -0.2* 0.4* 0.5* 0.0* 1.0* -0.1* 1.2* 0.7* 0.5* 5.4* 11.0* 14.4* 20.3* 24.7* 29.4* 33.3* 36.6* 40.3* 42.8* 46.6* 48.7* 50.9* 54.8* 57.0* 58.1* 60.1* 62.9* 62.6* 65.4* 65.8 67.5 68.3 70.1* 70.9* 71.2* 72.7* 73.3* 74.3* 73.8* 75.4* 75.6* 76.3* 76.0* 78.4* 77.8* 78.6* 78.1* 79.2* 79.8* 80.3* 80.1* 81.2* 81.4* 82.6* 82.2* 84.1* 83.8* 84.6* 86.4* 87.7* 88.9* 89.8* 91.5* 93.0* 96.0* 96.8* 99.5*
102.1* 105.9* 108.1* 112.6* 115.2* 119.2* 124.6* 129.3* 133.9* 140.1* 144.9* 150.8* 157.2* 164.4* 170.4* 178.4* 185.3* 192.4* 199.7* 207.3* 214.3* 220.2* 228.6* 235.3* 241.3* 247.1* 253.8* 258.2* 263.2* 266.5* 269.9* 271.3* 273.0* 273.0* 271.9* 269.9* 266.9* 261.0* 255.5* 249.3* 240.7* 230.8* 219.3* 205.7* 192.6* 176.7* 159.9* 142.2* 124.0* 106.0* 88.6* 71.3* 55.4* 40.1* 26.3* 15.3* 3.9* -0.7* 0.2* -0.2* -0.7* -0.7* 0.0* 0.7* 0.7* -0.1* -0.1* -0.4* 0.9* 0.0* -0.2* 0.4* 6.8* 14.1* 22.8* 30.0* 39.6* 48.8* 58.0* 67.7* 77.3* 87.6* 96.5* 107.7* 119.0* 128.7* 139.5* 151.6* 161.2* 171.7* 181.9* 192.4* 200.8* 209.4* 218.1* 226.1* 231.1* 237.5* 242.0* 245.6*
248.1* 248.9* 247.5* 246.3* 243.0* 238.1* 232.2* 223.5* 213.7* 202.7* 190.1* 176.3* 159.7* 143.6* 127.3* 110.5* 92.7* 76.1* 60.9* 45.2* 31.8* 19.8* 10.1* 1.3* -0.1* 0.4* 0.2* -0.2* 0.4* 1.0* -0.5* -0.5* -0.1* -0.1* 0.1* 0.0* 0.1* 2.6* 9.7* 15.4* 24.3* 32.0* 40.6* 48.9* 57.9* 66.7* 75.8* 85.7* 96.0* 105.7* 115.7* 126.6* 136.7* 146.2* 156.6* 167.2* 177.6* 187.7* 195.9* 206.5* 214.4* 222.4* 229.9* 236.0* 241.4* 246.2* 249.6* 250.6* 251.3* 251.1* 249.9* 246.4* 241.7* 235.2* 227.2* 218.4* 207.1* 194.7* 180.8* 166.1* 150.1* 131.7* 115.2* 97.1* 80.1* 64.0* 47.7* 33.9* 22.0* 10.9* 2.4* 0.3* 0.1* -0.1* 0.3* -0.9* 0.6* 0.2* -0.3* 0.0*
0.3* -0.6* 0.4* -1.1* 0.7* -0.1* 0.1* 1.8* 6.7* 12.4* 16.2* 21.3* 26.0* 29.3* 34.2* 37.2* 41.5* 44.1* 47.8* 49.8* 51.9* 55.2* 57.4* 59.2* 59.8* 61.6* 64.2* 65.3* 66.2 67.5 68.7 68.6* 70.0* 70.9* 72.8* 72.9* 72.8* 74.4* 75.0* 75.4* 75.7* 76.5* 77.6* 77.8* 78.9* 79.6* 79.3* 79.1* 79.8* 80.7* 81.5* 81.6* 82.2* 83.0* 84.2* 84.8* 85.2* 86.1* 87.5* 88.5* 89.8* 92.4* 93.8* 95.2* 98.1* 99.8* 102.5* 105.1* 108.5* 112.3* 116.4* 120.3* 124.9* 129.4* 134.2* 140.3* 144.8* 150.8* 158.5* 164.0* 170.7* 178.8* 184.1* 192.7* 199.2* 206.5* 213.5* 221.2* 228.7* 235.2* 241.5* 248.1* 254.2* 258.7* 262.9* 266.7* 270.2* 271.9* 274.2* 273.5*
273.7* 271.3* 268.8* 263.8* 258.9* 251.8* 243.8* 234.7* 223.2* 212.4* 198.5* 183.1* 166.5* 149.2* 130.9* 114.1* 95.2* 78.2* 61.3* 46.0* 32.7* 19.3* 8.4* 0.5* -0.3* -1.0* -0.4* -0.1* -0.4* 0.5* 0.6* -0.5* 0.0* 0.1* -0.2* -0.3* 0.2* -0.2* 2.5* 9.3* 17.4* 25.8* 34.4* 43.0* 52.7* 62.3* 71.7* 81.7* 91.0* 101.9* 112.6* 123.0* 134.4* 144.7* 155.1* 165.2* 175.7* 185.8* 196.4* 204.1* 213.7* 221.0* 229.1* 235.0* 239.4* 244.2* 246.3* 249.2* 249.4* 248.1* 246.4* 243.1* 238.8* 231.3* 222.7* 212.6* 200.1* 187.6* 172.9* 158.0* 142.8* 125.9* 108.1* 90.6* 74.5* 59.5* 43.7* 31.0* 19.2* 8.0* 0.1* -0.4* 0.2* -0.2* -0.5* 0.3* 0.0* -0.1* 0.4* 0.2*
0.6* 0.9* -0.6* 0.2* 0.8* 9.1* 17.0* 23.2* 32.3* 40.3* 48.7* 56.3* 66.0* 75.6* 85.5* 95.3* 105.7* 115.4* 125.5* 135.3* 145.8* 156.4* 167.8* 176.6* 186.6* 196.7* 205.7* 214.2* 221.9* 229.9* 235.3* 241.8* 246.5* 249.4* 251.3* 252.4* 252.8* 250.2* 249.0* 243.6* 237.6* 231.1* 221.9* 211.0* 200.1* 185.4* 170.9* 154.5* 139.5* 121.6* 103.1* 86.7* 69.4* 53.5* 39.2* 25.2* 14.7* 4.8* 0.7* -0.4* -0.7* -0.5* -0.3* 0.4* 1.1* 0.3* 0.2* -0.6* -0.7* -0.6* 0.3* 0.6* -0.1* -0.7* 0.4* 3.9* 8.6* 13.1* 17.7* 23.9* 27.2* 31.7* 35.7* 39.5* 43.5* 45.4* 48.9* 50.5* 52.6* 55.5* 56.6* 58.7* 60.8* 63.1* 64.2* 64.7* 66.8 67.7 68.8 69.8*
70.9* 72.2* 72.9* 73.4* 73.7* 74.0* 76.4* 76.8* 75.7* 77.3* 77.9* 78.2* 78.8* 78.9* 80.3* 80.2* 80.9* 81.0* 81.4* 81.6* 83.0* 82.2* 84.5* 84.6* 85.7* 86.4* 86.9* 88.7* 90.9* 92.1* 94.4* 95.7* 97.5* 100.8* 103.3* 106.1* 110.4* 112.3* 117.0* 120.9* 126.1* 130.2* 135.3* 140.6* 146.2* 152.0* 158.2* 165.1* 172.5* 177.8* 185.5* 192.0* 200.9* 208.1* 214.7* 222.5* 228.9* 235.1* 243.0* 247.5* 253.4* 259.6* 263.9* 267.6* 270.2* 272.3* 273.5* 275.2* 274.3* 273.6* 270.0* 266.3* 260.6* 254.3* 247.1* 237.4* 227.8* 216.0* 201.5* 187.9* 172.0* 155.2* 137.4* 120.3* 101.8* 84.4* 67.2* 50.8* 35.9* 24.1* 12.7* 2.1* 0.5* 0.7* 0.8* 0.5* -0.1* 0.3* -0.2* 0.1*
-0.5* -0.8* -0.4* -0.8* 0.2* 0.3* 0.2* 4.9* 13.2* 20.8* 30.2* 39.0* 48.8* 56.7* 66.7* 76.6* 87.9* 97.1* 107.7* 117.2* 128.5* 140.3* 150.5* 160.7* 170.6* 180.4* 190.8* 199.8* 210.1* 217.0* 224.6* 231.9* 237.5* 241.8* 245.3* 248.2* 250.8* 249.8* 248.8* 246.7* 243.0* 237.0* 229.6* 220.5* 210.1* 198.9* 185.6* 171.3* 154.6* 138.5* 122.5* 105.6* 87.9* 70.6* 55.9* 40.7* 27.9* 16.5* 7.1* 0.5* 0.3* -0.5* 0.5* -0.2* -0.7* 0.5* 0.9* -0.5* -0.2* -0.3* -0.2* 0.6* 0.4* 1.7* 8.8* 15.8* 23.6* 31.6* 40.5* 49.1* 57.5* 67.1* 75.7* 86.8* 95.0* 105.3* 115.6* 126.2* 136.2* 145.9* 156.9* 167.2* 176.3* 185.6* 196.5* 204.8* 214.4* 222.8* 229.8* 235.8*
241.7* 245.9* 249.2* 252.1* 253.3* 253.7* 251.8* 249.3* 245.9* 240.4* 233.5* 225.4* 214.2* 203.8* 190.3* 176.1* 161.2* 144.3* 127.5* 110.4* 92.2* 74.4* 58.9* 43.9* 30.5* 17.9* 7.9* 0.1* -1.0* 0.8* -0.3* -0.7* -0.4* 0.4* 1.6* -1.0* -0.3* 0.6* -0.3* 0.0* -0.2* 0.0* 0.1* -0.5* 0.6* 5.5* 11.3* 17.3* 21.3* 25.1* 30.0* 33.7* 37.0* 40.3* 43.9* 46.4* 49.5* 52.2* 53.7* 55.9* 58.3* 59.9* 61.9* 63.6* 65.1* 66.5 67.4 68.7 69.5* 70.5* 71.3* 72.2* 72.8* 73.9* 74.8* 75.7* 76.5* 76.7* 76.5* 76.7* 77.1* 78.2* 79.0* 79.8* 79.8* 80.2* 80.0* 81.4* 82.4* 81.8* 83.7* 83.7* 83.7* 85.3* 86.0* 87.2* 87.6* 89.8* 91.5* 92.2*
94.9* 97.3* 99.1* 101.1* 104.1* 107.6* 110.7* 113.9* 117.5* 121.6* 126.3* 130.5* 136.3* 142.5* 147.1* 153.1* 159.4* 166.1* 172.3* 179.6* 186.0* 193.0* 200.6* 208.4* 215.1* 222.2* 229.7* 235.4* 242.6* 247.7* 254.2* 260.5* 263.2* 268.4* 270.7* 273.0* 274.6* 276.3* 274.6* 273.5* 270.8* 267.3* 263.0* 256.7* 249.3* 240.2* 230.5* 218.8* 206.1* 192.0* 176.3* -0.6 0.2 -0.9 0.4 -0.3 -0.5 0.5 -0.3 0.0 -0.5 0.2 0.2 -0.1 -0.1 -0.8 0.6 -0.3 -0.1 -0.2 0.1 -0.1 -0.2 -0.2 0.1 0.8 -0.6 0.5 0.0 0.2 -0.3 0.5 0.4 -0.9 -0.9 0.8 -0.3 -0.1 -0.8 0.0 0.0 -0.3 0.6 -0.1 0.4 0.0 0.1 -0.1 -0.3 0.7
0.6 0.6 -0.3 -0.2 0.1 -0.2 0.3 0.8 -0.3 -0.2 -0.8 0.6 0.1 0.2 -0.3 0.0 -0.2 -0.3 0.3 0.6 0.6 -0.2 1.5 -0.3 0.0 -0.7 -0.1 0.1 -0.3 -0.1 -0.5 -0.2 -0.6 -0.2 -1.1 -0.4 -0.2 -0.1 0.6 -0.5 -0.4 0.4 -0.5 -0.2 -0.9 -1.5 1.1 0.4 1.0 -0.1 -0.7 0.2 -0.5 0.1 0.2 0.3 -0.4 0.1 0.2 0.7 -0.2 0.9 0.3 0.2 -0.3 0.2 0.3 -0.5 0.3 0.1 -0.1 -0.4 -0.1 0.3 0.8 0.1 -0.2 0.3 0.5 0.4 -0.1 -1.2 0.1 0.0 -0.6 0.0 -0.5 -0.2 0.6 -0.3 -1.2 0.5 -0.1 0.0 -0.9 -0.9 -0.2 -0.3 0.1 -0.1
0.2 -0.2 0.2 -0.3 0.2 0.3 -0.8 0.0 -0.2 0.0 0.9 -0.3 -0.1 0.1 -1.1 0.7 0.3 -0.1 0.4 1.3 -0.4 0.7 0.8 -0.4 0.2 -0.6 0.1 -0.3 0.3 -0.2 0.6 0.6 0.8 0.0 -0.2 -0.2 -0.3 -0.1 -0.5 -0.1 0.4 0.5 0.2 -0.8 0.7 0.9 0.4 -0.2 0.3 0.0 -0.8 0.6 0.4 0.3 0.3 0.0 -0.6 0.7 -0.2 -0.2 0.2 -0.8 -0.1 0.3 -0.1 -1.2 0.1 0.4 -0.6 1.1 0.1 0.0 0.2 0.5 0.1 0.0 0.2 -0.6 1.0 -0.8 -0.1 -0.4 0.1 0.0 0.5 0.0 -0.1 1.0 -0.5 0.0 -0.2 0.5 0.0 0.6 -0.4 0.2 0.3 0.0 0.2 -0.8
