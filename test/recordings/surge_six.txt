-1.2 0.3 -0.2 -0.1 -0.4 0.7 0.2 0.4 0.5 0.4 0.3 0.1 0.5 -0.2 0.3 1.6 -0.6 0.2 0.4 -0.1 -0.1 -0.0 0.4 -0.1 0.8 -0.7 0.6 0.1 -0.0 -0.1 0.1 -0.2 1.8 0.1 0.1 0.3 -0.7 0.6 0.1 1.1 -0.1 0.9 0.9 -1.1 -0.3 0.1 -0.0 0.8 0.6 -0.1 1.1 -0.1 0.9 0.0 0.6 -0.8 -0.4 0.3 1.0 0.5 0.1 0.6 -0.1 -0.4 0.1 0.3 -0.3 0.2 -0.4 0.2 -0.8 0.2 0.6 0.0 0.4 0.5 0.1 -0.3 1.2 0.1 0.1 0.1 -0.3 0.7 -0.3 0.2 0.0 0.2 0.2 0.3 -0.1 -1.0 -0.5 -0.4 -0.2 0.3 -0.3 -1.0 0.7 -0.4 -0.5 -0.1 -0.4 -0.7 -1.1
-0.6 -0.8 -0.1 -0.4 -0.1 -0.1 0.3 -0.3 -0.7 0.1 -0.1 -0.3 0.0 -0.4 -0.1 0.6 0.5 -0.3 -0.3 -0.5 -0.1 -0.1 0.8 -0.7 0.5 -0.5 0.6 0.4 -0.1 0.2 0.4 -0.4 -0.3 -0.2 0.2 0.4 0.3 0.3 0.0 -0.4 0.1 0.4 0.3 -0.6 -0.1 -0.1 -0.1 -0.3 -0.1 -0.6 -0.4 1.4 0.1 -1.5 0.6 -0.1 -0.5 0.0 -0.7 0.6 0.6 0.1 0.4 0.5 -0.3 -0.1 -0.0 0.2 -0.1 0.1 0.4 -0.3 -0.2 -0.0 -0.3 0.6 0.1 0.3 -0.7 -0.3 -1.1 -0.8 0.2 0.5 -0.2 0.1 0.1 0.5 -0.3 -0.1 -0.2 -0.2 0.5 1.1 0.1 0.3 0.3 -0.5 0.0 -0.8 -0.1 -0.3 -0.3 -0.4 0.6
-0.5 -0.1 0.5 -0.3 -0.2 -0.6 -0.4 -0.2 0.8 -0.8 -0.7 -0.4 -0.2 -0.6 0.4 -0.4 -0.0 0.5 -0.2 -0.2 -0.9 -0.5 0.8 1.0 0.0 0.1 0.5 0.7 0.1 0.6 0.3 -0.4 -0.1 0.4 0.6 0.1 -0.9 0.3 -0.9 0.4 0.1 -0.3 0.4 -0.0 0.7 -0.3 -0.6 0.3 -0.1 0.2 1.1 -1.4 -0.3 -0.4 -0.2 -0.1 -1.2 0.9 0.2 0.2 0.1 -0.3 0.4 0.7 0.6 -0.2 -0.5 -0.4 -0.8 0.3 -0.5 -0.3 0.1 0.4 -0.4 0.3 0.1 0.5 -0.9 0.0 0.3 0.1 0.1 -0.0 0.9 0.6 -0.3 -0.5 0.5 -0.1 inf inf inf inf inf inf inf inf inf inf inf inf inf inf inf
inf inf inf inf inf inf inf inf inf inf inf inf inf inf inf inf inf inf inf inf inf inf inf inf inf -246.9 -242.2 -237.8 -233.8 -227.7 -223.1 -217.8 -214.8 -210.7 -207.2 -204.4 -203.1 -201.7 -202.0 -202.1 -203.4 -205.9 -207.7 -209.9 -212.5 -213.9 -214.9 -216.0 -216.0 -216.5 -214.9 -213.2 -210.5 -206.0 -202.1 -197.8 -192.0 -187.0 -181.0 -175.4 -170.9 -165.8 -163.4 -159.9 -158.9 -156.5 -157.1 -157.9 -159.2 -161.8 -164.0 -167.1 -170.4 -174.2 -177.4 -180.9 -183.0 -184.7 -185.7 -185.3 -185.4 -184.3 -181.1 -178.5 -175.3 -170.4 -166.3 -161.3 -158.2 -153.3 -149.2 -144.9 -142.9 -140.6 -139.8 -139.3 -140.4 -141.6 -144.5 -148.2 -150.1 -153.9 -158.7 -162.7 -165.7
-169.4 -171.9 -173.9 -175.5 -174.7 -174.7 -173.0 -170.2 -167.8 -163.3 -159.2 -156.2 -150.8 -147.9 -143.6 -139.3 -136.2 -133.4 -133.1 -131.9 -133.9 -133.5 -136.5 -137.8 -142.4 -147.0 -150.1 -154.0 -158.1 -162.2 -165.6 -167.6 -168.4* -170.6 -171.1 -171.0 -168.3 -165.9 -162.5 -159.5 -156.0 -150.4 -146.7 -142.1 -138.5 -135.5 -133.3 -130.8 -130.0 -130.7 -131.0 -132.7 -134.9 -137.6 -141.5 -145.4 -149.2 -153.9 -157.3 -161.3 -163.9 -166.6 -167.6 -168.4 -168.1 -168.3 -166.2 -163.6 -160.6 -156.2 -152.7 -148.2 -143.3 -140.2 -136.3 -134.4 -130.9 -129.4 -129.4 -128.9 -128.6 -130.0 -130.5 -133.0 -133.1 -134.8 -135.4 -138.1 -140.9 -141.3 -142.0 -143.6 -143.8 -144.2 -145.4 -144.7 -143.8 -142.7 -140.1 -138.1 -137.8 -136.0 -134.2 -132.5 -131.5
-130.3 -129.2 -128.7 -128.1 -128.3 -130.3 -131.4 -135.1 -137.7 -141.1 -145.6 -148.9 -153.1 -156.8 -160.4 -163.6 -166.5 -167.1 -166.8 -166.6 -164.9 -164.3 -161.7 -158.1 -154.4 -150.4 -146.2 -142.3 -138.3 -134.2 -132.4 -130.4 -127.5 -127.7 -127.6 -129.6 -131.2 -134.7 -137.9 -140.8 -144.8 -148.8 -153.4 -156.4 -160.5 -162.3 -165.7 -166.7 -166.4 -166.2 -165.4 -163.5 -159.1 -157.4 -154.3 -149.3 -144.7 -142.0 -137.7 -134.4 -131.8 -128.7 -127.7 -127.0 -127.3 -128.9 -130.6 -134.6 -137.3 -141.2 -143.9 -148.8 -152.8 -156.7 -160.2 -162.3 -164.3 -166.6 -167.7 -167.3 -164.8 -162.6 -160.3 -157.2 -154.1 -149.1 -144.8 -141.6 -137.0 -133.5 -131.5 -129.0 -127.2 -127.1 -127.4 -128.7 -130.4 -133.7 -136.5 -140.1 -144.9 -147.9 -152.8 -156.5 -159.3
-162.4 -163.6* -165.8 -165.7 -165.4 -164.8 -162.4 -160.1 -157.0 -153.7 -149.4 -145.6 -140.7 -137.1 -134.3 -131.7 -129.2 -127.3 -126.5 -126.8 -129.0 -129.8 -132.8 -136.4 -139.9 -143.3 -148.7 -151.8 -155.6 -159.3 -161.5 -164.2 -165.2 -165.4 -165.1 -164.7 -162.7 -160.0 -156.7 -153.2 -149.8 -145.9 -141.2 -137.6 -133.1 -130.6 -128.6 -127.0 -127.1 -125.7 -127.4 -128.2 -130.0 -129.9 -131.8 -133.8 -135.2 -135.8 -137.6 -138.6 -140.4 -141.6 -142.5 -142.4 -142.6 -142.3 -140.6 -140.4 -139.3 -137.3 -135.4 -134.3 -132.7 -131.4 -128.8 -128.3 -128.5 -127.5 -126.4 -126.4 -127.2 -128.5 -131.1 -134.3 -137.2 -141.5 -145.7 -148.9 -153.2 -156.2 -160.0 -162.5 -163.9 -165.1 -165.4 -164.7 -162.2 -160.4 -157.0 -153.3 -151.0 -146.9 -143.1 -139.0 -134.7
-132.0 -129.1 -128.2 -125.3 -126.4 -126.5 -128.6 -131.0 -132.8 -137.2 -140.7 -143.4 -149.1 -151.4 -155.0 -159.3 -161.1 -163.5 -164.5 -164.3 -165.2 -163.8 -161.1 -159.1 -155.0 -151.5 -147.3 -142.8 -139.3 -135.3 -132.7 -129.9 -127.5 -127.1 -126.1 -127.2 -127.2 -129.1 -131.5 -135.1 -138.5 -142.5 -147.3 -150.8 -153.8 -157.6 -160.1 -162.3 -163.7 -164.5 -164.6 -163.8 -161.5 -158.6 -156.0 -152.4 -148.5 -144.0 -140.6 -136.0 -134.1 -130.9 -128.6 -126.1 -125.9 -126.4 -126.5 -127.6 -130.4 -132.3 -137.3 -140.8 -143.8 -148.8 -152.9 -156.1 -159.1 -162.0 -163.1* -164.7 -164.0 -163.1 -161.9 -159.3 -157.2 -153.4 -150.2 -146.3 -142.9 -139.1 -134.4 -131.4 -128.8 -126.7 -126.7 -126.0 -125.7 -126.4 -128.7 -131.7 -135.7 -137.9 -143.1 -145.6 -150.4
-153.3 -156.9 -158.6 -162.2 -163.3 -163.3 -162.5 -162.5 -160.7 -157.5 -155.4 -151.5 -147.2 -143.4 -138.7 -136.5 -133.3 -129.8 -127.0 -125.5 -125.1 -124.7 -125.6 -125.7 -127.5 -128.8 -129.3 -130.6 -131.1 -134.2 -135.9 -136.6 -138.8 -138.9 -139.3 -140.7 -140.6 -139.1 -139.2 -138.1 -137.5 -136.4 -134.6 -133.3 -132.1 -130.0 -128.1 -126.9 -126.8 -126.4 -125.0 -125.1 -124.8 -126.1 -128.7 -130.5 -134.0 -137.5 -141.8 -145.2 -149.0 -152.5 -155.7 -159.3 -162.0 -161.6 -163.6 -162.5 -161.7 -160.2 -157.8 -154.9 -151.4 -148.8 -143.3 -139.8 -135.9 -133.0 -129.3 -127.5 -125.8 -125.8 -125.0 -125.2 -126.7 -129.7 -131.4 -134.4 -138.1 -142.0 -146.6 -149.4 -153.2 -156.6 -158.7 -161.4 -162.1 -163.0 -162.7 -162.0 -160.2 -156.4 -153.1 -149.6 -146.7
-142.8 -138.7 -135.0 -132.4 -129.3 -126.8 -125.5 -123.7 -125.1 -126.3 -127.0 -129.0 -132.7 -135.2 -139.1 -143.3 -146.8 -150.9 -153.0 -155.8 -159.8 -161.4 -162.3 -162.2 -161.9 -160.7 -157.9 -155.9 -152.2 -150.1 -145.4 -141.4 -138.0 -134.4 -131.2 -127.7 -126.1 -125.1 -124.2 -124.4 -125.0 -127.2 -130.2 -131.9 -135.2 -139.0 -142.7 -147.9 -151.9 -154.5 -157.2 -160.1 -161.6* -160.8 -162.0 -162.5 -159.7 -157.4 -154.6 -152.5 -147.9 -144.5 -141.0 -136.7 -133.1 -129.5 -126.8 -126.0 -123.6 -124.3 -124.8 -126.0 -127.0 -129.2 -132.7 -136.7 -140.1 -143.9 -147.4 -151.5 -153.4 -156.6 -160.1 -161.1 -162.0 -160.7 -160.4 -159.1 -157.0 -154.9 -150.7 -147.4 -143.2 -139.6 -136.1 -132.7 -129.9 -126.3 -125.4 -124.1 -123.2 -124.3 -123.8 -124.7 -126.2
-127.8 -128.3 -130.7 -131.7 -132.7 -134.8 -135.8 -136.5 -137.6 -138.9 -138.7 -138.4 -138.6 -136.9 -137.0 -136.2 -133.7 -132.2 -130.8 -129.6 -127.8 -126.8 -125.1 -124.8 -124.2 -123.6 -123.0 -124.1 -124.1 -126.4 -129.2 -132.9 -135.6 -139.8 -144.1 -148.0 -151.5 -153.5 -156.7 -159.0 -160.6 -161.2 -160.9 -160.1 -157.9 -156.7 -153.7 -150.0 -147.6 -142.9 -138.8 -135.7 -132.2 -129.2 -126.4 -124.9 -123.5 -123.6 -123.5 -124.1 -125.8 -129.1 -132.3 -134.5 -139.2 -142.7 -146.6 -149.7 -152.7 -155.8 -157.9 -159.6 -160.6 -160.6 -160.8 -157.9 -156.0 -153.6 -150.6 -146.2 -142.3 -139.3 -135.6 -132.3 -129.3 -125.6 -125.0 -123.2 -123.8 -122.8 -123.0 -125.8 -128.3 -131.3 -134.6 -137.8 -141.1 -145.6 -149.1 -152.2 -155.4 -157.5 -158.3 -159.7 -159.9
-159.6 -159.1 -156.3 -153.9 -149.5 -147.6 -143.0 -139.8 -135.3 -132.3 -129.6 -126.5 -124.6 -122.8 -122.2 -122.8 -123.4 -125.2 -127.1 -130.0 -133.8 -137.7 -140.6 -144.2 -148.2 -152.0 -154.6 -157.4 -158.5* -159.2 -159.0 -159.9 -158.5 -156.1 -154.1 -150.4 -148.1 -144.4 -140.7 -136.1 -133.5 -130.0 -127.6 -123.8 -123.6 -123.0 -122.1 -123.4 -124.4 -127.2 -129.0 -132.3 -135.2 -140.5 -142.8 -146.4 -149.9 -153.4 -155.9 -158.0 -159.8 -160.1 -158.7 -158.5 -156.7 -154.8 -151.6 -148.9 -144.8 -141.9 -136.7 -134.2 -130.7 -127.0 -124.4 -123.0 -122.4 -122.7 -121.4 -122.4 -122.7 -124.7 -125.6 -126.8 -128.6 -129.9 -132.0 -132.5 -133.6 -135.0 -135.8 -137.1 -136.6 -136.5 -136.1 -135.5 -134.1 -134.1 -133.0 -131.4 -129.5 -128.8 -127.2 -125.6 -124.6
-123.2 -122.6 -122.2 -121.1 -121.6 -122.4 -124.5 -125.3 -129.5 -132.5 -136.0 -140.0 -142.7 -147.2 -150.0 -153.0 -156.3 -157.3 -159.1 -158.9 -158.4 -157.2 -154.9 -153.1 -150.4 -147.7 -143.8 -140.1 -135.5 -132.1 -129.4 -126.7 -123.6 -123.0 -121.3 -121.5 -121.7 -123.6 -125.6 -128.2 -130.2 -134.1 -138.8 -141.4 -145.2 -148.5 -151.3 -155.1 -157.1 -157.4 -158.7 -159.4 -158.0 -156.3 -154.7 -151.9 -147.8 -144.6 -142.1 -137.3 -133.9 -130.2 -128.5 -124.4 -123.1 -121.5 -121.0 -120.7 -121.8 -123.6 -126.1 -127.8 -131.9 -134.9 -139.0 -142.5 -146.2 -149.4 -152.7 -154.9 -155.8 -156.6 -157.5 -158.0 -156.0 -154.6 -153.7 -149.8 -146.6 -143.3 -139.8 -135.5 -132.3 -128.0 -126.3 -124.1 -121.3 -121.6 -121.8 -120.0 -122.3 -124.9 -127.0 -129.2 -132.5
-136.2 -140.4 -143.3 -146.4 -150.4 -152.6 -156.0 -156.3* -157.8 -157.7 -156.5 -155.7 -153.0 -151.7 -148.0 -144.5 -140.8 -138.6 -134.5 -130.3 -127.6 -125.3 -123.2 -121.5 -119.6 -121.5 -121.2 -123.3 -124.0 -127.6 -130.9 -134.2 -136.6 -140.7 -145.2 -147.4 -151.2 -153.3 -154.6 -157.2 -157.9 -157.7 -156.7 -155.6 -152.0 -150.4 -148.1 -144.1 -140.8 -136.5 -133.2 -129.1 -126.9 -124.3 -122.0 -120.9 -120.4 -120.4 -121.0 -121.8 -121.0 -123.3 -125.0 -125.2 -127.1 -129.8 -129.8 -131.9 -132.7 -132.8 -134.1 -133.8 -134.8 -135.3 -134.8 -134.0 -132.7 -132.2 -131.2 -129.6 -128.2 -126.5 -125.1 -123.1 -123.1 -120.9 -120.2 -119.9 -119.6 -120.9 -121.1 -122.7 -124.9 -127.8 -131.6 -135.1 -137.8 -142.4 -145.4 -148.4 -151.8 -153.5 -155.4 -156.4 -156.2
-155.8 -155.0 -153.3 -151.2 -148.5 -146.1 -142.1 -138.9 -135.0 -130.9 -128.0 -124.6 -122.1 -121.4 -120.1 -119.8 -120.5 -120.4 -122.6 -123.9 -127.3 -131.2 -133.6 -137.3 -141.4 -145.8 -148.5 -150.9 -153.6 -155.0 -155.8 -156.1 -156.2 -154.9 -153.7 -150.7 -148.6 -144.8 -142.1 -138.5 -134.0 -132.0 -127.9 -124.6 -122.0 -120.9 -119.9 -119.1 -119.2 -120.6 -121.9 -124.4 -127.1 -130.9 -132.8 -138.7 -141.0 -144.6 -147.2 -151.2 -152.8 -154.4 -155.2 -156.3 -155.9 -154.3 -153.8 -150.2 -148.5 -144.8 -140.6 -137.6 -134.4 -130.5 -127.6 -124.7 -122.6 -120.3 -120.5 -119.3 -120.2 -120.3 -122.2 -123.8 -127.1 -130.9 -133.7 -136.7 -140.4 -144.4 -147.2 -151.1 -152.5 -154.1* -155.6 -156.5 -154.6 -154.1 -152.4 -149.6 -147.8 -144.7 -141.8 -138.1 -134.5
-131.1 -127.3 -126.1 -123.1 -120.4 -118.9 -119.2 -119.6 -120.3 -122.0 -124.2 -126.6 -129.0 -132.5 -135.4 -140.3 -143.0 -146.6 -150.4 -151.3 -153.6 -154.3 -154.4 -155.6 -154.2 -152.7 -151.0 -147.9 -145.3 -142.2 -137.8 -134.8 -131.1 -128.3 -126.1 -122.0 -121.3 -119.3 -119.0 -118.9 -118.9 -118.9 -120.3 -120.9 -123.2 -124.1 -124.9 -126.4 -128.6 -128.6 -130.6 -131.5 -131.8 -133.3 -132.8 -133.5 -132.8 -131.9 -131.3 -130.9 -128.8 -127.5 -126.5 -125.4 -124.0 -121.9 -120.6 -120.1 -119.2 -118.9 -117.6 -118.1 -118.4 -121.0 -121.0 -124.0 -127.0 -129.6 -133.7 -137.0 -140.1 -143.9 -147.8 -149.9 -152.6 -154.1 -154.4 -154.4 -153.0 -151.9 -151.3 -148.9 -146.1 -142.5 -139.3 -135.4 -132.9 -129.1 -125.0 -123.0 -121.7 -118.9 -117.9 -117.6 -118.1
-119.4 -120.9 -123.3 -125.6 -129.3 -133.0 -135.3 -139.4 -142.8 -145.9 -148.5 -151.1 -152.5 -153.4 -153.8 -154.3 -152.8 -150.7 -149.2 -146.6 -144.3 -141.0 -136.5 -134.2 -130.3 -127.7 -123.8 -122.0 -120.1 -119.2 -117.2 -117.9 -118.7 -119.9 -121.5 -124.3 -127.3 -131.4 -133.9 -137.9 -140.6 -144.2 -147.0 -149.5 -150.8 -152.9 -155.0 -153.8 -152.6 -153.1 -150.4 -148.0 -144.2 -141.7 -138.3 -134.9 -131.0 -128.5 -124.5 -123.0 -120.3 -118.5 -117.0 -117.7 -118.0 -118.2 -121.4 -122.6 -124.7 -129.1 -131.3 -134.8 -138.0 -141.6 -145.0 -147.3 -150.3 -151.4* -152.9 -152.3 -153.0 -152.3 -151.2 -148.6 -146.3 -143.4 -139.6 -136.8 -133.2 -129.4 -125.9 -124.2 -121.7 -119.4 -118.5 -118.0 -117.2 -118.2 -119.5 -121.3 -123.4 -126.1 -129.8 -132.9 -137.1
-139.9 -143.0 -145.3 -148.4 -150.6 -151.9 -152.5 -151.7 -152.2 -151.6 -150.6 -147.0 -145.1 -141.1 -138.9 -134.9 0.0 -0.2 0.3 0.3 -0.5 0.7 0.5 -0.4 -0.3 0.4 0.4 -0.0 -0.9 -0.7 0.2 0.3 0.1 0.9 -0.1 0.2 -0.5 0.4 -0.1 0.3 0.3 -0.8 0.5 0.1 -0.2 -0.9 -0.1 0.2 -0.1 -0.8 -0.3 -0.3 -1.1 0.4 -0.5 0.4 -0.6 -0.2 -0.3 -0.1 -0.1 1.4 0.6 -1.0 -0.0 0.1 -0.3 -0.5 -0.1 -0.5 -0.3 0.3 -0.1 -0.5 0.4 -0.0 0.4 0.1 0.8 -0.0 0.3 -0.5 0.2 -1.0 -0.5 0.4 -1.0 -0.1 -0.2 0.6 0.1 0.3 0.6 0.5 -0.6 0.3 0.0 0.4 0.2 0.3 0.1 0.0 -0.4 0.1 0.1
0.4 -0.3 -0.2 0.2 0.9 0.1 1.0 -0.7 0.0 -0.6 0.1 -0.4 -0.8 -0.4 0.5 0.8 0.3 -0.0 0.6 1.0 0.4 0.1 1.0 0.1 -0.3 0.6 0.0 0.1 -0.0 -0.1 0.6 -0.2 -0.9 -0.1 0.8 0.2 -0.8 0.2 0.0 0.7 0.8 0.1 -0.1 0.4 -0.1 0.3 1.1 0.2 -0.2 -1.0 0.8 -0.1 -0.1 -0.1 0.0 -0.7 -0.5 0.4 0.5 0.1 0.8 0.0 -0.3 0.3 0.2 0.4 0.0 -0.2 0.6 -0.4 0.5 0.0 -0.1 0.5 0.2 0.6 -0.4 0.1 0.8 -0.3 0.3 -0.9 0.1 -0.3 0.6 0.2 0.1 -0.4 -0.6 0.0 0.1 0.5 0.4 0.1 -0.5 -0.8 0.2 0.4 0.5 -0.4 -0.6 -0.3 -0.8 0.0 0.2
-0.1 0.6 0.2 0.3 1.0 0.0 -0.2 -0.6 0.1 -0.5 0.4 -0.6 0.4 0.1 0.7 -0.8 0.2 -0.5 0.1 -0.1 -0.3 0.6 -0.2 0.2 0.5 -0.5 0.1 -0.6 -0.0 0.2 0.3 0.0 0.3 -0.4 0.3 -0.7 0.2 0.1 0.3 -1.1 1.0 -0.4 -0.5 -0.5 -0.9 -0.7 0.8 -0.1 0.5 0.1 0.1 -0.5 -0.4 0.0 0.4 -0.2 -0.0 0.2 -0.4 -0.6 0.4 -0.6 0.6 0.3 0.8 -0.1 -0.8 0.6 0.3 0.5 -0.0 -0.5 0.7 -0.3 -0.9 0.2 0.0 -0.3 1.0 0.5 -0.2 0.0 -0.3 0.5 0.1 0.4 0.6 -0.3 -0.8 0.5 -0.2 -0.3 -0.6 0.4 0.8 -0.2 0.4 0.7 0.2 0.1 -0.0 0.1 1.1 1.1 -0.2
