-0.9 -0.7 -0.6 0.1 0.3 0.7 -0.6 -0.2 -0.8 0.6 0.0 0.3 0.4 -0.2 0.9 0.1 0.7 1.1 0.8 0.2 0.2 -0.4 -0.9 -0.6 -0.7 0.6 -0.7 0.4 -1.1 -0.6 0.3 0.4 0.6 0.1 0.0 0.7 0.2 -1.0 -0.8 0.5 -0.6 -0.3 -0.3 0.2 -0.6 1.0 0.4 0.1 -0.6 -0.5 -0.1 -0.4 -0.6 -0.2 0.6 0.4 -1.0 -1.1 0.0 0.3 -0.7 0.1 -0.5 0.0 1.0 0.4 0.5 0.1 -0.2 0.1 -0.7 -0.5 -0.5 0.5 -1.1 -0.4 -0.1 0.4 0.1 0.0 0.5 0.4 1.3 -0.4 -0.1 0.4 -0.5 -1.3 -0.3 0.4 0.6 0.8 -0.7 0.7 -0.8 0.7 -0.1 -0.2 0.9 -0.2
-0.1 0.7 -0.3 -1.1 -0.4 0.1 -0.1 0.4 0.4 -1.4 -0.2 0.4 -0.2 -0.1 -0.3 -0.3 -0.7 0.9 -0.3 -0.3 -0.7 0.0 0.1 0.0 -0.5 0.5 -0.2 0.6 0.1 0.3 0.0 -1.0 -0.1 0.9 0.7 0.6 0.7 -0.1 0.4 0.4 -0.2 -0.3 -0.4 0.7 -0.1 -0.2 -1.0 -0.7 -0.2 -0.3 0.5 -1.2 0.7 0.4 0.1 0.6 -0.1 0.9 1.2 0.3 -0.4 0.9 -0.9 -0.5 -0.5 0.8 0.6 0.4 -0.4 -0.3 -1.0 -0.1 -0.7 0.2 -0.2 0.6 0.5 0.1 0.2 0.5 0.3 -0.6 -0.6 0.0 0.8 -0.1 0.5 0.1 0.0 -0.8 0.6 -0.1 0.8 -0.6 0.8 -1.0 0.3 0.3 0.9 0.2
-0.3 0.0 0.4 -0.4 0.5 0.2 0.4 0.4 0.0 0.1 -0.2 0.0 0.2 -0.1 0.9 0.9 -0.9 -0.2 0.3 0.1 0.8 0.7 0.3 0.3 -0.2 1.0 0.8 0.8 -0.6 0.1 -0.7 0.5 0.0 0.7 -0.2 0.0 -0.4 0.8 0.5 -0.7 0.2 0.0 -0.1 0.0 -0.1 -0.6 -0.3 0.0 0.4 0.2 -0.3 0.3 -0.1 1.5 -0.2 0.1 0.8 0.0 0.2 -0.6 0.5 0.1 -0.4 -0.5 -0.1 -0.1 0.1 -0.1 -0.6 -0.6 -0.5 1.1 -0.1 0.0 0.1 0.4 -0.8 -0.5 0.0 0.3 0.4 0.1 0.6 -0.1 0.2 -0.2 -0.4 -1.1 -0.1 -1.0 -0.5 -0.1 0.3 0.3 -0.9 -0.2 -0.1 -0.6 0.0 0.5
0.0 0.6 -0.5 0.5 -0.1 -0.1 0.9 0.1 0.0 0.4 0.6 0.0 0.3 -0.5 -0.2 -0.2 -0.7 -0.8 -0.8 -0.1 -0.1 -0.2 0.0 -0.7 0.0 0.1 0.4 -0.4 -0.2 -1.0 -0.3 -1.1 -0.7 0.6 -1.1 0.4 0.2 -0.2 0.2 0.3 0.5 -0.1 -0.3 -0.3 -0.5 0.0 -0.4 0.5 -0.9 -0.5 -0.5 -1.0 1.0 -1.2 -0.1 -0.3 0.8 -1.0 0.5 -0.4 -0.1 -0.3 0.3 -0.6 0.0 0.2 0.9 -1.2 0.8 0.5 -0.2 0.2 -0.2 0.8 0.1 -0.1 -0.1 -0.1 -0.1 -0.4 1.0 -1.0 -1.8 -0.1 -0.1 0.2 -0.1 -0.1 0.2 0.5 -0.2 -0.2 1.0 0.3 -0.5 1.2 0.4 -0.3 -0.6 0.1
-0.4 -0.5 -0.6 -0.3 0.6 -0.2 -0.7 0.3 0.0 0.4 0.6 -0.1 -0.1 0.0 -0.6 0.3 0.7 0.1 -0.1 -0.1 -0.4 -0.4 -0.2 -0.4 -0.2 -0.8 0.2 0.0 -0.6 -1.1 0.0 0.6 -0.4 -0.2 -0.3 0.3 -0.5 0.5 -0.2 0.5 0.0 -0.1 -0.7 -0.3 -0.1 0.3 0.1 -0.3 0.2 0.5 -0.1 -0.2 -0.2 0.4 0.3 -0.5 0.2 -0.2 -0.4 0.6 0.4 -0.4 0.0 0.3 -0.3 -0.1 0.3 -0.9 0.2 0.4 0.3 -0.7 0.2 -0.4 0.3 0.3 0.1 -0.4 -0.3 0.4 -0.4 0.2 0.3 -0.1 1.2 0.0 1.1 -1.0 -1.1 0.5 0.3 -0.2 0.0 -1.0 -0.3 -0.5 -0.1 0.4 0.0 0.2
-0.3 -0.2 0.1 -0.1 0.6 -0.4 0.9 -0.5 0.5 -0.4 0.8 0.1 0.2 0.4 -0.3 -0.5 -1.0 0.6 -0.3 -0.3 0.0 1.0 -0.9 0.1 -0.2 0.3 -0.9 -0.2 0.4 0.8 0.8 -0.4 0.0 -0.1 -0.7 -0.7 0.4 0.1 -0.1 0.6 -0.5 0.3 0.0 0.0 0.2 0.1 0.1 0.1 1.0 -0.2 479.7 441.6 405.6 372.7 340.0 310.5 280.3 252.4 225.8 200.2 175.6 152.4 130.1 109.6 92.1 75.7 60.6 49.1 38.1 28.7 22.2 15.9 12.1 10.1 7.7 8.3 8.3 11.0 12.7 16.2 19.2 24.1 29.7 34.8 39.5 47.2 53.8 60.3 68.6 75.2 83.8 92.9 101.8 110.9 118.9 128.0 138.7 147.4 157.7 166.8
177.4 186.5 195.3 203.5 211.4 218.4 225.1 230.4 234.9 237.6 240.6 240.3 240.0 237.5 232.4 226.3 220.6 210.9 200.7 188.7 175.8 160.9 146.5 130.8 115.5 99.0 85.8 71.7 58.0 47.1 37.5 29.4 22.2 17.3 12.5 9.1 7.6 7.7 7.4 9.3 11.5 14.0 17.5 20.8 25.2 29.7 34.9 40.0 46.4 52.4 58.8 66.5 73.8 80.9 89.5 97.4 105.8 113.6 122.0 131.8 140.4 149.6 158.5 168.2 176.6 186.3 194.6 202.7 212.2 221.2 227.1 235.3 240.5 245.7 250.1 253.1 254.3 255.3 254.4 252.2 247.3 242.8 235.6 226.8 214.2 202.6 187.6 173.4 157.0 138.9 120.8 103.8 86.5 69.0 53.5 38.1 26.3 15.7 6.4 0.8
-0.6 -1.1 0.2 -0.3 0.1 0.4 0.3 0.7 0.7 -0.8 0.0 1.4 6.7 14.3 21.0 28.5 37.4 45.5 53.5 63.1 71.2 81.1 91.8 101.5 111.2 122.4 132.9 144.1 154.6 164.5 174.9 185.3 195.1 205.2 214.0 221.9 228.5 234.3 239.9 243.0 245.7 245.7* 245.8* 244.5* 239.3* 233.4* 226.6 218.3 207.1 193.4 179.0 163.4 146.1 129.0 110.8 92.3 75.3 58.9 43.3 29.3 18.2 8.4 -0.1 -0.2 0.3 -0.1 -0.4 0.7 -0.5 -0.4 -0.3 -0.4 -0.1 0.3 0.7 0.3 4.1 10.9 19.4 27.1 36.1 45.5 54.3 63.6 73.1 83.6 94.0 104.0 114.9 126.4 136.0 147.5 158.0 170.0 180.0 190.0 199.5 208.3 216.5 222.9
230.1 235.4 238.2 241.9 242.9 241.3 239.6 235.9 230.1 223.2 213.2 202.7 190.4 176.5 160.7 144.0 127.3 108.5 92.6 75.2 58.8 44.6 30.7 19.1 10.2 1.9 0.4 -0.4 -0.6 -0.5 0.9 0.0 -0.3 -0.5 -0.5 -0.1 0.2 0.6 6.3 12.4 18.9 26.1 33.1 41.7 50.8 59.0 68.3 76.6 87.3 96.7 106.5 116.6 125.4 136.5 146.5 158.0 167.1 176.7 186.9 195.0 204.7 211.4 218.6 224.2 230.0 232.3 236.2 236.6 236.7 234.2 231.4 226.3 219.8 211.3 201.5 190.3 176.9 162.6 147.8 133.5 117.5 102.9 87.5 73.0 61.0 49.9 38.6 29.5 22.3 17.3 12.2 9.1 7.7 6.5 6.8 7.5 9.3 12.3 15.5 19.5
23.2 28.3 33.5 38.8 44.9 51.2 57.3 64.1 70.6 78.7 86.2 94.0 102.0 111.2 121.0 128.8 137.3 146.3 154.8 164.3 173.2 182.4 191.9 200.8 209.3 217.2 225.4 231.9 239.1 244.1 248.8 252.7 255.0 255.1 255.4 254.0 250.1 244.7 239.5 231.5 222.0 210.5 197.5 183.1 167.9 150.7 133.2 114.9 97.8 79.9 63.9 47.2 34.6 22.3 11.7 4.0 0.2 -0.1 -0.3 0.9 0.4 0.3 -0.4 0.7 0.3 -0.1 -0.1 -0.8 2.0 7.7 15.7 22.4 30.1 38.7 47.0 55.1 64.7 74.4 83.6 93.0 103.7 113.6 124.3 135.2 145.7 156.3 166.1 177.5 187.3 197.0 206.5 215.9 222.2 229.0 236.1 240.2 244.8 246.0 247.0* 247.0*
244.8* 240.6* 234.9* 227.1 217.7 206.8 194.8 180.3 164.3 147.6 130.3 112.5 93.9 76.5 60.1 45.8 30.7 19.0 7.1 0.4 -0.7 -0.5 -0.3 -0.1 0.1 0.2 0.1 -0.2 1.3 0.2 0.3 1.0 0.5 2.8 10.1 18.7 25.4 34.0 43.3 51.4 61.5 72.2 81.4 92.0 102.8 112.5 124.0 134.4 145.0 156.3 167.1 177.4 187.4 197.8 207.0 215.0 222.2 228.3 233.9 238.0 241.6 243.5 243.5 241.5 238.1 233.4 226.7 218.5 208.7 195.7 183.6 166.7 150.8 134.0 116.9 99.9 83.9 66.2 51.9 37.3 25.3 14.1 6.8 0.0 -0.3 1.1 0.1 0.2 -0.1 -0.4 -0.7 -0.1 0.8 0.2 -0.1 2.4 7.8 15.7 22.1 29.2
37.8 45.9 53.9 62.9 72.4 81.9 90.3 99.3 111.5 120.4 130.4 141.0 150.8 161.6 170.4 180.6 189.4 199.6 206.9 215.1 221.8 226.2 231.3 235.1 236.9 237.6 237.3 235.1 230.6 225.4 218.7 209.9 199.7 187.5 176.0 161.0 146.5 131.0 115.6 100.4 85.2 71.9 59.6 47.7 37.9 29.2 21.9 17.1 11.6 9.1 7.6 6.5 6.1 7.2 10.4 11.8 15.5 19.6 23.6 27.4 32.5 38.9 44.4 50.8 57.5 64.3 70.6 77.8 86.8 94.0 101.9 110.0 120.0 128.0 136.7 146.3 155.1 164.4 172.6 181.0 191.0 200.2 208.6 217.6 225.1 231.6 238.8 244.1 248.6 253.1 254.3 257.0 257.1 254.2 252.3 248.0 241.7 234.4 225.1 214.8
202.0 187.3 173.7 157.1 139.0 122.1 104.9 85.6 69.3 53.6 39.8 26.5 14.9 6.9 -0.2 0.4 1.1 -0.4 -0.2 0.5 -0.1 0.3 0.0 1.4 0.3 0.2 0.1 4.9 10.7 18.6 26.7 33.7 42.6 51.1 59.8 70.5 79.1 88.7 98.2 108.9 119.0 129.6 140.4 152.1 162.1 172.8 182.8 193.5 201.2 209.9 218.9 226.4 232.8 238.0 243.0 246.7 247.7 247.8* 247.4* 243.8* 239.4* 233.6* 224.3 216.8 204.4 191.6 176.9 161.1 143.3 127.2 108.6 90.6 74.7 56.1 42.0 28.0 15.3 6.9 -0.8 0.1 0.0 0.1 -0.5 0.7 0.1 -0.6 -0.6 0.1 -0.6 0.2 0.2 -0.3 1.7 9.6 18.3 26.1 35.8 43.6 53.2 62.8
72.3 82.4 93.1 103.0 113.9 124.3 136.3 146.3 157.4 166.2 177.8 187.6 197.8 206.6 214.6 222.5 229.6 235.2 238.7 242.5 243.3 244.1 242.0 239.9 235.8 228.1 220.7 209.4 198.3 186.7 170.8 155.3 137.5 121.1 103.2 87.1 69.7 55.8 39.8 27.8 15.6 7.2 0.6 -0.1 -0.6 0.2 0.5 0.2 0.5 -0.7 0.9 0.4 -1.1 0.9 -0.2 6.1 11.5 19.2 26.0 35.1 42.6 50.7 59.6 69.3 77.6 87.7 96.6 106.2 116.8 126.9 137.3 147.8 157.3 167.3 177.6 186.8 195.6 204.2 210.7 218.5 224.1 229.8 234.4 235.8 238.5 237.8 236.5 233.4 229.5 222.7 214.3 206.2 195.2 183.5 170.2 155.0 140.7 125.3 109.8 94.9
80.6 66.7 54.6 44.2 33.7 26.1 19.1 13.9 10.4 8.1 7.3 6.0 7.2 8.4 10.3 11.5 16.5 20.4 24.3 29.7 35.6 39.9 46.1 53.1 58.3 65.5 73.3 81.1 88.9 96.6 105.7 113.2 121.1 130.4 139.4 148.1 155.9 166.1 174.7 184.1 193.9 201.9 210.2 218.6 225.9 234.3 240.1 245.6 249.5 253.1 256.1 256.2 257.8 255.4 253.3 249.2 242.9 236.1 227.2 217.2 204.2 191.2 175.4 158.9 142.3 123.9 106.5 89.1 72.5 56.2 40.7 29.1 17.1 7.2 -0.4 0.3 0.2 0.3 -0.1 0.8 -0.1 0.2 0.1 0.5 -0.3 -0.1 -0.1 2.3 9.1 16.0 24.5 32.7 39.7 49.1 57.0 66.3 75.9 85.9 96.0 105.0
115.6 126.7 137.1 148.8 158.2 168.5 179.7 187.8 197.8 209.2 216.0 224.1 230.9 236.4 241.7 244.7 248.2 249.1* 248.6* 245.8* 241.6* 237.1* 229.8 221.8 210.3 198.5 185.4 170.4 153.8 135.9 118.4 101.8 83.6 65.8 51.2 35.7 22.8 11.1 2.8 0.1 0.0 -0.5 -0.6 0.1 0.0 0.8 -0.5 -0.2 0.5 0.4 -0.3 0.7 0.2 5.0 12.4 20.7 28.4 37.2 46.8 55.8 65.3 75.6 85.2 95.7 104.9 116.4 127.9 137.9 149.0 160.0 170.4 181.2 191.0 200.1 209.6 217.0 224.1 231.0 236.4 240.1 242.4 244.2 244.5 243.1 240.5 234.7 228.2 219.0 210.7 198.9 185.3 170.3 153.6 138.6 120.6 104.4 86.9 70.7 54.5 40.9
27.0 17.4 7.3 -0.6 -0.2 -0.5 0.1 -0.4 -0.6 -0.2 -0.1 0.1 0.3 0.6 0.2 0.8 3.5 11.4 18.9 25.2 33.5 41.7 49.2 58.3 67.8 76.5 86.9 97.0 105.6 115.0 125.6 135.4 145.1 155.7 165.6 175.5 185.6 194.7 202.9 210.4 217.9 224.0 229.4 233.1 235.1 238.8 238.5 237.6 235.3 231.3 225.7 219.5 210.1 200.0 187.9 175.5 161.9 146.9 131.9 115.9 101.4 86.0 72.4 59.5 48.4 38.7 29.6 21.9 16.6 12.6 9.2 7.1 5.5 5.9 6.8 8.7 11.6 14.6 18.1 22.7 26.7 31.9 37.5 42.5 48.8 54.9 61.8 69.2 76.4 84.2 92.0 99.3 109.1 117.4 125.0 133.8 142.5 151.7 160.9 169.6
177.4 189.1 197.0 205.7 213.3 221.6 229.5 235.6 242.5 247.2 252.3 254.9 257.9 257.4 258.7 256.7 253.3 249.6 242.9 235.9 226.8 216.1 204.4 190.2 175.6 158.5 141.1 123.6 105.6 87.5 71.4 54.9 40.8 27.8 16.3 6.4 0.1 0.0 0.7 0.3 0.5 -0.2 -0.2 -0.6 -0.4 0.4 -0.1 -0.1 -0.3 2.5 8.5 16.3 23.2 31.6 38.8 47.2 57.2 65.6 75.3 85.3 95.1 105.0 114.6 125.2 136.1 146.9 157.4 167.8 177.5 187.9 198.1 206.3 215.0 223.6 231.0 236.5 241.4 244.8 247.9 249.0 249.4* 248.1* 244.8* 240.5* 233.0* 224.7 216.2 204.6 190.4 176.4 159.9 143.6 126.2 108.6 89.8 72.4 56.9 41.3 28.5 15.3
5.3 -1.4 0.6 0.7 0.2 -0.2 -1.0 -0.7 -0.3 0.9 0.4 -0.3 0.2 0.3 0.3 -0.2 7.5 16.1 24.2 32.2 42.5 50.5 59.6 70.0 79.9 89.7 101.1 111.3 121.5 132.6 143.4 153.7 164.9 174.7 185.0 195.2 203.5 212.5 220.0 227.8 233.1 239.1 242.7 243.9 245.3 244.6 242.8 239.5 234.7 228.2 219.4 207.6 196.0 182.8 167.9 152.2 135.7 117.9 100.5 85.0 67.8 53.3 37.9 26.4 15.8 6.5 -0.4 0.3 -0.4 -0.6 0.0 0.3 -0.1 -0.1 0.3 -0.3 0.2 0.4 0.3 5.0 11.0 18.4 25.8 34.1 40.9 50.2 58.0 68.0 76.6 86.4 96.5 106.7 115.3 125.8 134.9 145.8 155.6 166.3 175.6 185.1
193.6 202.5 210.0 217.7 223.3 229.6 234.3 238.2 239.6 240.1 239.1 237.3 232.7 227.7 219.8 212.2 203.2 190.6 179.1 165.4 150.8 136.1 120.6 104.8 90.5 75.5 64.1 51.4 41.4 31.4 25.1 18.5 13.3 9.7 7.4 5.7 5.8 6.4 8.3 11.1 13.9 16.9 21.1 25.1 29.9 34.6 40.4 46.3 53.1 59.6 66.7 74.2 81.3 88.6 96.4 104.6 113.5 121.4 129.9 139.0 148.3 157.2 165.9 173.7 183.5 192.9 201.8 210.7 217.4 225.8 231.9 239.1 244.7 250.2 253.8 255.8 258.4 259.3 259.2 256.1 252.7 248.0 242.4 233.8 224.5 213.6 200.4 187.3 170.6 155.9 137.5 119.7 102.1 84.5 68.0 52.4 37.9 25.7 14.8 5.0
0.1 -0.4 0.1 -0.2 -0.5 0.1 -0.1 -0.3 0.0 0.3 -0.6 -0.2 0.3 1.8 9.0 17.0 22.8 31.5 39.4 48.8 57.3 65.4 76.0 85.2 95.0 105.3 115.6 125.5 136.2 147.6 156.9 167.5 178.5 187.6 197.6 207.0 215.0 223.1 229.9 236.4 241.8 245.7 248.6 250.2 250.5* 248.3* 246.0* 242.4* 235.4* 227.7 218.4 207.0 194.9 180.4 164.9 148.7 131.5 112.4 95.0 77.7 60.5 46.0 32.6 19.4 8.9 -1.0 -0.2 -0.7 0.4 -0.1 -0.1 0.2 0.4 0.8 0.7 0.5 -0.8 0.6 0.0 -0.8 4.4 12.0 20.2 29.1 36.7 46.7 56.4 64.8 75.9 85.0 95.4 106.7 116.9 126.7 138.1 149.5 159.6 170.2 180.7 190.6
199.7 208.5 217.4 225.1 229.7 236.6 241.2 243.3 246.3 245.2 245.4 243.1 238.9 231.0 224.8 215.2 205.1 193.2 178.9 164.4 146.6 130.1 113.0 96.4 79.8 62.7 47.7 35.0 21.9 12.5 3.1 0.0 1.0 -0.1 0.0 -0.4 0.3 0.8 0.3 -0.7 0.2 0.8 -0.5 -0.1 5.0 12.0 19.0 26.3 35.0 42.9 50.2 59.5 68.6 77.6 87.7 97.2 107.4 116.4 126.7 136.9 147.0 157.0 166.7 176.7 186.9 194.7 202.7 211.5 218.0 225.1 230.6 235.2 237.6 238.6 240.9 239.8 237.9 233.7 228.4 221.9 212.9 204.7 192.9 180.7 167.8 152.9 138.8 122.8 109.1 93.7 79.2 65.7 53.5 42.4 32.4 25.1 18.6 13.6 10.1 6.5
5.4 5.3 5.9 8.0 11.0 12.3 16.1 19.7 24.2 29.7 34.0 39.7 45.3 51.1 58.4 64.5 72.3 78.3 86.6 95.0 101.9 110.8 119.9 128.1 135.9 144.8 153.8 162.2 171.3 180.5 188.7 199.0 206.4 214.9 222.9 230.9 236.7 244.0 249.2 253.0 255.4 257.8 259.6 260.0 259.0 256.7 252.4 246.8 240.1 230.5 222.1 209.2 196.0 182.2 166.7 149.7 132.9 115.4 98.0 80.7 63.8 48.9 35.5 22.4 11.9 1.9 0.2 1.0 0.4 -0.1 0.6 0.6 0.7 -0.6 -0.6 0.4 0.3 0.2 -0.7 2.8 10.3 17.3 25.6 32.6 40.7 50.1 58.6 66.1 76.0 86.6 96.1 107.4 117.6 127.8 137.4 148.0 159.0 168.8 179.5 189.2
199.1 207.8 215.9 222.6 230.4 236.5 242.7 245.6 248.9 251.0 251.3* 250.3* 247.3* 243.6* 236.7* 230.1 219.7 209.3 197.4 183.6 167.9 151.3 133.8 115.5 97.9 82.1 63.6 47.9 33.4 21.2 10.1 0.5 -0.7 -0.1 -0.7 0.2 0.7 -0.5 0.1 -0.3 -0.2 -0.7 0.0 0.0 0.6 1.2 0.9 9.7 16.8 25.3 33.6 43.5 53.1 61.9 71.9 81.4 91.9 101.9 113.1 122.8 135.8 146.0 155.8 166.4 176.8 187.1 196.8 206.7 214.0 221.0 228.9 234.9 239.1 243.5 245.5 246.2 246.3 243.9 241.1 237.2 230.5 222.0 212.0 200.7 187.1 173.5 157.6 141.2 125.3 106.9 90.1 73.6 58.3 43.2 30.5 18.9 8.8 0.5 -0.5 0.5
-0.4 0.6 0.8 -0.3 -0.5 -0.5 -0.3 0.7 -0.4 -0.5 -0.7 6.7 13.8 21.7 28.6 36.4 44.6 54.5 62.6 71.3 80.0 89.5 99.3 109.1 119.3 128.7 140.0 148.6 159.4 169.3 179.0 188.5 196.8 205.1 213.4 220.3 225.8 231.5 234.6 238.5 239.1 241.3 239.7 238.3 234.5 228.9 223.1 215.5 204.7 195.3 182.4 168.5 154.6 140.1 125.1 109.2 94.5 80.7 67.2 55.8 44.3 34.8 25.8 19.2 13.8 10.4 7.9 6.9 5.9 5.4 7.1 10.2 11.8 15.3 18.1 22.4 27.5 32.7 38.5 43.9 49.2 57.6 63.2 69.1 78.0 85.0 92.2 100.3 108.7 115.8 126.1 134.3 143.0 151.0 159.8 169.7 176.2 187.4 196.1 203.3
212.3 220.1 227.6 234.3 240.5 246.8 251.4 255.7 258.7 259.9 261.9 261.1 257.7 255.3 250.7 245.1 236.9 229.2 217.7 207.0 192.1 178.6 161.9 145.4 127.7 110.0 91.8 75.3 58.9 44.3 30.7 19.5 9.0 0.3 -0.8 0.5 -0.3 -0.2 0.2 0.0 0.1 0.1 -0.9 0.4 -0.1 0.4 0.1 3.1 11.1 17.9 26.1 33.9 42.4 51.2 59.9 68.4 78.2 88.7 98.0 108.0 118.5 129.3 138.8 149.7 159.9 170.1 181.0 190.2 200.0 209.2 217.6 225.4 232.4 237.8 242.0 247.6 250.8 251.3 251.8* 251.1* 247.6* 243.9* 238.0* 231.2 222.0 212.2 198.8 185.3 169.9 154.5 137.3 119.6 102.2 83.9 66.7 52.4 36.7 23.0 12.5 2.2
-0.5 0.2 0.5 0.4 0.0 0.8 -0.4 -0.1 0.3 -0.5 0.3 0.2 0.5 0.2 1.0 5.8 14.2 22.5 31.4 40.6 48.9 59.4 69.2 78.7 88.1 99.5 110.0 119.9 130.8 141.6 151.9 163.4 174.2 183.9 193.2 202.7 211.4 220.4 226.4 233.1 238.0 242.9 244.9 247.3 247.3 246.7 243.2 239.8 234.8 227.4 217.8 209.1 196.1 182.4 167.6 151.5 136.1 118.8 101.7 83.5 66.8 51.4 37.7 25.6 14.4 4.9 0.3 -0.3 0.2 0.6 -0.4 -0.2 0.6 -0.7 -0.2 -0.6 -0.1 -0.3 0.1 1.1 8.6 14.7 22.4 30.5 37.7 46.1 54.9 63.6 73.3 81.8 91.0 101.8 110.9 120.8 131.0 141.7 151.5 161.1 170.9 180.1
190.3 198.8 206.0 214.5 220.2 226.5 231.7 236.9 240.0 240.8 241.1 241.2 238.1 235.6 229.3 223.8 215.0 206.9 195.3 182.9 170.2 154.9 141.4 126.6 112.3 95.7 82.5 69.1 56.5 44.9 35.5 26.7 20.4 14.2 10.4 7.8 5.5 4.6 5.5 6.8 8.9 11.3 15.1 17.9 22.8 26.2 32.0 37.4 43.7 48.4 55.9 61.5 68.2 74.6 83.3 90.2 98.7 106.5 115.2 123.4 131.6 140.1 148.9 157.8 166.0 175.7 183.1 192.2 201.8 210.0 218.9 226.1 232.2 238.7 245.2 250.2 254.9 257.6 259.8 261.1 261.6 260.0 258.0 254.8 249.2 242.2 235.0 225.6 213.8 201.5 187.0 172.2 155.9 138.8 121.7 105.4 87.6 70.1 54.8 40.1
27.1 14.7 5.9 -0.6 -0.2 -0.1 -1.8 -1.3 0.2 0.7 0.4 -0.6 -0.2 0.3 -0.1 -1.1 0.4 3.8 11.3 17.9 26.1 35.4 43.0 52.2 61.8 70.3 79.8 89.5 100.0 109.9 120.2 131.1 141.0 151.8 161.2 171.7 182.3 191.3 200.4 210.0 218.2 226.3 233.8 238.7 243.4 247.7 250.4 252.0 253.1* 251.8* 249.2* 244.9* 240.0* 232.3 224.6 213.4 201.5 188.5 174.5 156.6 140.8 122.4 104.5 87.4 71.0 53.5 39.2 26.8 14.6 3.6 0.3 0.0 -0.3 -0.4 0.6 -0.4 -0.1 -0.3 -0.8 -0.1 0.9 -0.5 -0.1 0.6 0.2 3.5 11.7 19.8 28.2 36.7 46.0 54.7 65.3 75.0 84.9 94.8 105.8 115.8 127.7 137.5
149.2 159.0 170.2 180.4 190.4 199.3 207.4 216.8 223.8 230.0 235.9 241.3 245.0 247.2 248.5 248.4 246.0 243.0 238.1 231.9 224.1 214.9 203.6 191.4 177.9 162.2 146.5 129.0 111.9 96.0 78.4 63.1 46.5 32.8 21.9 11.4 1.7 0.3 0.3 -0.4 0.3 0.3 0.0 -0.3 0.3 -0.2 -0.3 -0.7 0.0 0.6 2.1 8.9 15.7 23.7 32.0 39.6 48.3 57.2 65.0 74.3 84.3 93.4 102.7 113.1 123.2 133.5 142.4 153.0 162.9 171.0 182.2 190.9 198.7 208.6 215.4 222.1 229.0 233.4 236.3 239.7 242.3 242.6 242.0 239.1 236.1 230.3 224.2 216.8 207.2 196.9 184.7 172.0 159.0 143.7 128.9 112.5 98.0 84.4 69.6 57.7
46.5 37.4 27.4 20.9 15.5 11.2 7.2 6.7 5.5 5.9 6.5 8.2 10.2 13.2 16.3 21.2 24.9 31.0 35.9 40.9 47.2 52.5 59.2 66.1 72.8 80.4 88.1 95.7 103.6 111.7 119.7 129.7 137.5 146.8 154.2 163.2 172.6 181.8 190.3 198.9 206.2 215.3 223.8 229.1 237.1 244.3 248.0 253.4 258.0 260.2 261.8 262.9 262.0 260.9 257.6 253.9 247.4 240.8 232.5 221.3 211.5 198.0 183.7 167.9 152.2 134.7 118.0 100.9 82.7 66.1 50.9 36.7 24.4 12.1 4.1 0.0 -0.3 -0.8 0.4 0.5 0.1 0.3 0.4 0.1 0.4 -0.5 0.4 -1.3 0.6 5.4 12.4 19.0 27.2 35.8 43.6 53.0 61.8 71.9 80.5 90.2
100.8 111.2 120.7 130.5 140.9 151.2 162.4 172.1 182.6 191.7 201.6 210.9 218.4 227.1 233.4 239.0 244.3 248.4 250.9 252.7 253.5* 251.5* 251.5* 246.9* 241.9* 235.6* 226.5 216.2 204.6 192.0 178.0 161.2 145.9 127.5 109.5 93.0 74.8 59.0 42.6 29.7 16.7 6.9 -0.8 -0.4 -0.5 0.1 -0.5 -0.2 0.0 -0.2 0.1 0.1 -0.8 0.5 -0.6 -0.4 0.9 -0.3 7.8 16.4 24.2 33.2 42.1 51.5 60.5 71.5 81.0 91.5 101.7 111.9 123.4 133.2 144.7 154.5 165.0 175.8 186.9 195.8 204.6 213.3 221.5 227.8 233.2 238.9 243.6 246.2 248.3 249.7 248.0 245.6 242.2 237.6 231.1 222.3 211.9 200.5 187.3 173.3 158.8 142.4
125.3 107.5 91.0 74.1 59.5 44.1 30.8 19.2 9.2 0.9 -0.3 0.1 0.0 0.4 0.3 0.3 -0.3 0.0 -1.1 -0.5 -0.2 -1.2 0.6 3.3 9.8 18.1 23.7 32.4 40.5 48.6 58.2 66.9 75.8 84.4 94.6 104.2 114.3 123.2 133.3 144.3 153.7 163.4 173.1 181.1 192.3 199.4 207.6 215.9 223.1 228.9 233.0 236.9 240.6 242.2 241.8 242.7 239.1 236.9 232.2 226.3 218.4 209.9 199.3 187.2 174.6 162.0 145.9 132.3 116.6 101.1 87.1 74.0 59.6 49.9 39.8 30.1 22.7 16.9 12.6 8.1 6.1 5.3 4.2 5.8 7.1 9.8 11.6 15.6 19.7 23.9 28.1 34.3 39.2 45.1 51.1 57.7 64.0 70.5 78.4 85.4
93.1 101.0 108.4 117.4 126.0 133.7 142.5 151.1 160.1 168.3 177.3 186.3 194.0 202.7 211.2 219.7 227.5 234.0 240.3 246.0 251.4 256.5 259.0 261.3 263.8 263.4 262.6 260.3 258.1 252.9 246.2 238.8 231.3 220.7 209.6 196.6 182.8 167.3 149.6 132.8 115.1 98.4 80.2 64.8 48.3 35.7 23.3 11.1 2.7 -0.3 -0.8 0.5 -0.4 0.5 0.2 0.9 -0.2 0.4 0.1 -0.2 0.5 0.0 -0.2 4.3 10.8 19.6 27.9 34.5 43.8 52.3 61.2 71.3 81.3 90.3 100.0 111.2 120.3 130.5 140.9 152.0 161.9 172.2 181.8 192.0 201.2 211.0 218.5 225.7 234.0 239.3 244.4 248.8 251.7 252.5 254.3* 254.3* 252.3* 248.1* 243.5* 237.7*
230.7 220.4 209.5 196.6 182.9 167.7 151.7 134.2 116.9 98.8 82.5 65.5 49.2 34.6 22.1 10.4 0.4 -1.4 -0.9 0.3 -0.1 -0.4 -0.9 0.3 -0.6 0.1 0.0 -0.3 -0.6 0.2 -0.7 -0.3 3.1 11.8 19.4 28.3 37.4 45.1 55.3 65.3 75.0 85.9 95.6 106.6 117.4 127.4 138.4 149.6 159.9 169.9 179.2 189.5 199.3 208.4 216.6 224.0 230.3 237.0 242.0 245.3 248.0 249.9 249.4 248.7 246.4 241.6 236.4 229.1 220.4 209.9 199.4 187.5 171.8 157.4 140.8 123.2 106.8 89.1 71.8 57.7 42.7 29.6 18.5 8.8 -0.1 0.1 0.2 -0.4 0.4 -0.3 0.2 0.5 0.5 -1.0 -0.4 -0.1 -0.4 -0.1 2.3 9.3
17.6 24.2 31.9 39.6 48.3 56.9 66.3 74.4 84.3 93.4 102.8 113.8 123.2 133.4 143.9 153.7 162.7 172.6 181.5 190.7 198.7 207.9 215.1 222.4 228.8 232.6 237.3 240.3 243.0 243.2 243.8 242.5 239.5 235.2 228.7 221.5 212.4 203.4 191.4 179.5 167.3 153.1 137.4 124.1 107.5 92.8 80.1 67.0 54.0 43.6 33.1 0.4 -0.2 0.5 -0.3 -0.2 0.4 0.3 -0.2 -0.7 0.2 0.7 0.4 -0.7 0.1 0.1 0.8 -0.1 -0.1 0.8 -0.6 -0.3 -0.5 0.6 -0.4 0.3 -0.4 0.7 0.3 -0.3 0.3 0.2 0.0 -0.5 1.0 0.1 -0.2 0.1 0.0 -0.6 0.5 -0.8 0.5 -0.9 -0.7 0.6 -0.7 0.0 0.1 0.7
0.9 0.4 0.3 0.6 0.5 -0.8 0.3 -0.4 1.3 0.6 -0.3 0.9 -0.5 0.3 -0.6 -0.2 0.1 -0.7 0.3 0.5 0.8 0.5 0.2 0.4 -0.4 -0.2 0.7 -0.5 -0.3 0.5 0.0 -0.6 -0.3 -0.3 -0.6 -0.3 0.4 -0.3 0.1 -0.3 -0.1 0.4 0.2 -0.1 -0.1 0.5 -0.2 -0.7 0.4 0.3 -0.1 -0.3 0.7 0.6 0.2 0.0 0.4 0.9 -0.3 0.4 -1.0 -0.3 0.3 0.1 -0.6 0.4 0.4 0.4 -0.2 -0.1 -0.1 0.2 0.1 0.0 0.4 0.6 0.1 0.6 -0.8 1.3 -0.4 -0.2 0.2 0.5 0.1 -0.8 -0.2 -0.6 0.5 -0.2 -1.2 -0.4 0.1 -0.5 0.2 -0.8 -0.1 0.5 0.0 -0.5
-0.4 0.5 0.3 0.2 0.4 0.0 0.0 -0.1 -0.2 0.6 -0.5 1.1 0.4 -0.1 0.7 0.9 0.2 -0.6 0.1 0.0 -0.3 -0.7 -0.4 0.1 -0.1 0.5 -0.6 0.3 -0.4 0.2 0.1 0.7 0.3 -0.1 0.1 -0.7 0.0 0.3 0.1 -0.2 0.2 0.1 0.2 -0.4 0.4 0.0 -0.6 -0.1 0.6 0.8 -0.1 -0.4 -0.2 0.3 0.7 0.1 -0.1 0.7 0.2 -0.4 -0.1 0.5 -0.2 0.0 -0.3 0.3 0.7 0.6 -0.2 -0.5 0.7 0.4 -0.8 0.7 -0.2 -0.3 0.0 -0.7 -0.5 0.7 -0.1 0.2 0.7 0.2 0.0 0.3 0.8 0.3 -0.2 1.0 0.7 -0.6 0.2 1.2 -0.7 -0.7 0.4 -0.2 -0.8 0.8
