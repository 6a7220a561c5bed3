0.0 0.0 0.0 0.0 0.0 0.0 0.0 0.0 0.0 0.0 0.0 0.0 0.0 0.0 0.0 0.0 0.0 0.0 0.0 0.0 0.0 0.0 0.0 0.0 0.0 0.0 0.0 0.0 0.0 0.0 0.0 0.0 0.0 0.0 0.0 0.0 0.0 0.0 0.0 0.0 0.0 0.0 0.0 0.0 0.0 0.0 0.0 0.0 0.0 0.0 0.0 0.0 0.0 0.0 0.0 0.0 0.0 0.0 0.0 0.0 0.0 0.0 0.0 0.0 0.0 0.0 0.0 0.0 0.0 0.0 0.0 0.0 0.0 0.0 0.0 0.0 0.0 0.0 0.0 0.0 0.0 0.0 0.0 0.0 0.0 0.0 0.0 0.0 0.0 0.0 0.0 0.0 0.0 0.0 0.0 0.0 0.0 0.0 0.0 0.0
0.0 0.0 0.0 0.0 0.0 0.0 0.0 0.0 0.0 0.0 0.0 0.0 0.0 0.0 0.0 0.0 0.0 0.0 0.0 0.0 0.0 0.0 0.0 0.0 0.0 0.0 0.0 0.0 0.0 0.0 0.0 0.0 0.0 0.0 0.0 0.0 0.0 0.0 0.0 0.0 0.0 0.0 0.0 0.0 0.0 0.0 0.0 0.0 0.0 0.0 0.0 0.0 0.0 0.0 0.0 0.0 0.0 0.0 0.0 0.0 0.0 0.0 0.0 0.0 0.0 0.0 0.0 0.0 0.0 0.0 0.0 0.0 0.0 0.0 0.0 0.0 0.0 0.0 0.0 0.0 0.0 0.0 0.0 0.0 0.0 0.0 0.0 0.0 0.0 0.0 0.0 0.0 0.0 0.0 0.0 0.0 0.0 0.0 0.0 0.0
0.0 0.0 0.0 0.0 0.0 0.0 0.0 0.0 0.0 0.0 0.0 0.0 0.0 0.0 0.0 0.0 0.0 0.0 0.0 0.0 0.0 0.0 0.0 0.0 0.0 0.0 0.0 0.0 0.0 0.0 0.0 0.0 0.0 0.0 0.0 0.0 0.0 0.0 0.0 0.0 0.0 0.0 0.0 0.0 0.0 0.0 0.0 0.0 0.0 0.0 560.0 550.0 540.0 530.0 520.0 510.0 500.0 490.0 480.0 470.0 460.0 440.0 430.0 420.0 410.0 400.0 390.0 380.0 370.0 360.0 350.0 340.0 330.0 320.0 310.0 300.0 300.0 290.0 290.0 280.0 280.0 270.0 270.0 270.0 260.0 260.0 260.0 260.0 250.0 250.0 250.0 250.0 240.0 240.0 240.0 240.0 230.0 230.0 230.0 220.0
220.0 220.0 210.0 210.0 200.0 200.0 200.0 190.0 190.0 190.0 190.0 180.0 180.0 180.0 180.0 180.0 180.0 180.0 180.0 180.0 180.0 180.0 180.0 180.0 190.0 190.0 190.0 190.0 190.0 200.0 200.0 200.0 200.0 200.0 190.0 190.0 190.0 190.0 180.0 180.0 180.0 170.0 170.0 160.0 160.0 160.0 150.0 150.0 150.0 150.0 140.0 140.0 140.0 140.0 140.0 150.0 150.0 150.0 150.0 160.0 160.0 160.0 160.0 170.0 170.0 170.0 170.0 180.0* 180.0* 180.0 180.0 180.0 180.0 170.0 170.0 170.0 170.0 160.0 160.0 160.0 150.0 150.0 150.0 140.0 140.0 140.0 140.0 140.0 130.0 130.0 130.0 130.0 140.0 140.0 140.0 140.0 150.0 150.0 150.0 160.0
160.0 160.0 160.0 170.0 170.0 170.0 170.0 170.0 170.0 170.0 170.0 170.0 170.0 160.0 160.0 160.0 150.0 150.0 150.0 140.0 140.0 140.0 140.0 130.0 130.0 130.0 130.0 130.0 130.0 130.0 130.0 130.0 130.0 140.0 140.0 140.0 140.0 140.0 140.0 140.0 140.0 140.0 150.0 150.0 150.0 150.0 150.0 150.0 150.0 140.0 140.0 140.0 140.0 140.0 140.0 140.0 140.0 130.0 130.0 130.0 130.0 130.0 130.0 130.0 130.0 130.0 130.0 130.0 130.0 140.0 140.0 140.0 150.0 150.0 150.0 160.0 160.0 160.0 160.0 170.0 170.0 170.0 170.0 170.0 170.0 170.0 170.0 160.0 160.0 160.0 160.0 150.0 150.0 150.0 140.0 140.0 140.0 140.0 130.0 130.0
130.0 130.0 130.0 130.0 130.0 130.0 140.0 140.0 140.0 140.0 150.0 150.0 150.0 160.0 160.0 160.0 170.0 170.0* 170.0* 170.0 170.0 170.0 170.0 170.0 170.0 160.0 160.0 160.0 150.0 150.0 150.0 140.0 140.0 140.0 140.0 130.0 130.0 130.0 130.0 130.0 130.0 130.0 130.0 130.0 140.0 140.0 140.0 150.0 150.0 150.0 160.0 160.0 160.0 160.0 170.0 170.0 170.0 170.0 170.0 170.0 170.0 170.0 160.0 160.0 160.0 160.0 150.0 150.0 150.0 140.0 140.0 140.0 130.0 130.0 130.0 130.0 130.0 130.0 130.0 130.0 130.0 130.0 130.0 130.0 140.0 140.0 140.0 140.0 140.0 140.0 140.0 140.0 150.0 150.0 150.0 150.0 150.0 150.0 150.0 150.0
140.0 140.0 140.0 140.0 140.0 140.0 140.0 130.0 130.0 130.0 130.0 130.0 130.0 130.0 130.0 130.0 130.0 130.0 130.0 140.0 140.0 140.0 150.0 150.0 150.0 160.0 160.0 160.0 160.0 170.0 170.0 170.0 170.0 170.0 170.0 170.0 170.0 160.0 160.0 160.0 160.0 150.0 150.0 150.0 140.0 140.0 140.0 140.0 130.0 130.0 130.0 130.0 130.0 130.0 130.0 130.0 140.0 140.0 140.0 140.0 150.0 150.0 150.0 160.0 160.0 160.0 170.0 170.0* 170.0* 170.0 170.0 170.0 170.0 170.0 170.0 160.0 160.0 160.0 150.0 150.0 150.0 140.0 140.0 140.0 140.0 130.0 130.0 130.0 130.0 130.0 130.0 130.0 130.0 130.0 140.0 140.0 140.0 150.0 150.0 150.0
160.0 160.0 160.0 160.0 170.0 170.0 170.0 170.0 170.0 170.0 170.0 170.0 160.0 160.0 160.0 160.0 150.0 150.0 150.0 140.0 140.0 140.0 140.0 130.0 130.0 130.0 130.0 130.0 130.0 130.0 130.0 130.0 130.0 130.0 140.0 140.0 140.0 140.0 140.0 140.0 140.0 140.0 150.0 150.0 150.0 150.0 150.0 150.0 150.0 140.0 140.0 140.0 140.0 140.0 140.0 140.0 140.0 130.0 130.0 130.0 130.0 130.0 130.0 130.0 130.0 130.0 130.0 130.0 130.0 140.0 140.0 140.0 150.0 150.0 150.0 160.0 160.0 160.0 160.0 170.0 170.0 170.0 170.0 170.0 170.0 170.0 170.0 170.0 160.0 160.0 160.0 150.0 150.0 150.0 140.0 140.0 140.0 130.0 130.0 130.0
130.0 130.0 130.0 130.0 130.0 130.0 140.0 140.0 140.0 140.0 150.0 150.0 150.0 160.0 160.0 160.0 170.0 170.0 170.0* 170.0 170.0 170.0 170.0 170.0 170.0 160.0 160.0 160.0 150.0 150.0 150.0 140.0 140.0 140.0 140.0 130.0 130.0 130.0 130.0 130.0 130.0 130.0 130.0 130.0 140.0 140.0 140.0 150.0 150.0 150.0 160.0 160.0 160.0 160.0 170.0 170.0 170.0 170.0 170.0 170.0 170.0 170.0 160.0 160.0 160.0 160.0 150.0 150.0 150.0 140.0 140.0 140.0 140.0 130.0 130.0 130.0 130.0 130.0 130.0 130.0 130.0 130.0 130.0 130.0 140.0 140.0 140.0 140.0 140.0 140.0 140.0 140.0 150.0 150.0 150.0 150.0 150.0 150.0 150.0 140.0
140.0 140.0 140.0 140.0 140.0 140.0 140.0 130.0 130.0 130.0 130.0 130.0 130.0 130.0 130.0 130.0 130.0 130.0 130.0 140.0 140.0 140.0 150.0 150.0 150.0 160.0 160.0 160.0 160.0 170.0 170.0 170.0 170.0 170.0 170.0 170.0 170.0 160.0 160.0 160.0 160.0 150.0 150.0 150.0 140.0 140.0 140.0 130.0 130.0 130.0 130.0 130.0 130.0 130.0 130.0 130.0 140.0 140.0 140.0 140.0 150.0 150.0 150.0 160.0 160.0 160.0 170.0 170.0* 170.0* 170.0 170.0 170.0 170.0 170.0 170.0 160.0 160.0 160.0 150.0 150.0 150.0 140.0 140.0 140.0 140.0 130.0 130.0 130.0 130.0 130.0 130.0 130.0 130.0 140.0 140.0 140.0 140.0 150.0 150.0 150.0
160.0 160.0 160.0 160.0 170.0 170.0 170.0 170.0 170.0 170.0 170.0 170.0 160.0 160.0 160.0 160.0 150.0 150.0 150.0 140.0 140.0 140.0 140.0 130.0 130.0 130.0 130.0 130.0 130.0 130.0 130.0 130.0 130.0 130.0 140.0 140.0 140.0 140.0 140.0 140.0 140.0 140.0 150.0 150.0 150.0 150.0 150.0 150.0 150.0 140.0 140.0 140.0 140.0 140.0 140.0 140.0 140.0 130.0 130.0 130.0 130.0 130.0 130.0 130.0 130.0 130.0 130.0 130.0 140.0 140.0 140.0 140.0 150.0 150.0 150.0 160.0 160.0 160.0 160.0 170.0 170.0 170.0 170.0 170.0 170.0 170.0 170.0 160.0 160.0 160.0 160.0 150.0 150.0 150.0 140.0 140.0 140.0 130.0 130.0 130.0
130.0 130.0 130.0 130.0 130.0 130.0 140.0 140.0 140.0 140.0 150.0 150.0 150.0 160.0 160.0 160.0 170.0 170.0* 170.0* 170.0 170.0 170.0 170.0 170.0 170.0 160.0 160.0 160.0 150.0 150.0 150.0 140.0 140.0 140.0 140.0 130.0 130.0 130.0 130.0 130.0 130.0 130.0 130.0 130.0 140.0 140.0 140.0 150.0 150.0 150.0 160.0 160.0 160.0 160.0 170.0 170.0 170.0 170.0 170.0 170.0 170.0 170.0 160.0 160.0 160.0 160.0 150.0 150.0 150.0 140.0 140.0 140.0 130.0 130.0 130.0 130.0 130.0 130.0 130.0 130.0 130.0 130.0 130.0 130.0 140.0 140.0 140.0 140.0 140.0 140.0 140.0 140.0 150.0 150.0 150.0 150.0 150.0 140.0 150.0 140.0
140.0 140.0 140.0 140.0 140.0 140.0 140.0 130.0 130.0 130.0 130.0 130.0 130.0 130.0 130.0 130.0 130.0 130.0 140.0 140.0 140.0 140.0 150.0 150.0 150.0 160.0 160.0 160.0 160.0 170.0 170.0 170.0 170.0 170.0 170.0 170.0 170.0 160.0 160.0 160.0 160.0 150.0 150.0 150.0 140.0 140.0 140.0 140.0 130.0 130.0 130.0 130.0 130.0 130.0 130.0 130.0 140.0 140.0 140.0 140.0 150.0 150.0 150.0 160.0 160.0 160.0 170.0 170.0 170.0* 170.0 170.0 170.0 170.0 170.0 170.0 160.0 160.0 160.0 160.0 150.0 150.0 140.0 140.0 140.0 140.0 130.0 130.0 130.0 130.0 130.0 130.0 130.0 130.0 130.0 140.0 140.0 140.0 150.0 150.0 150.0
160.0 160.0 160.0 160.0 170.0 170.0 170.0 170.0 170.0 170.0 170.0 170.0 160.0 160.0 160.0 160.0 150.0 150.0 150.0 140.0 140.0 140.0 130.0 130.0 130.0 130.0 130.0 130.0 130.0 130.0 130.0 130.0 130.0 140.0 140.0 140.0 140.0 140.0 140.0 140.0 140.0 140.0 140.0 150.0 150.0 150.0 150.0 150.0 150.0 140.0 140.0 140.0 140.0 140.0 140.0 140.0 140.0 130.0 130.0 130.0 130.0 130.0 130.0 130.0 130.0 130.0 130.0 130.0 130.0 140.0 140.0 140.0 150.0 150.0 150.0 160.0 160.0 160.0 160.0 170.0 170.0 170.0 170.0 170.0 170.0 170.0 170.0 160.0 160.0 160.0 160.0 150.0 150.0 150.0 140.0 140.0 140.0 130.0 130.0 130.0
130.0 130.0 130.0 130.0 130.0 130.0 140.0 140.0 140.0 150.0 150.0 150.0 160.0 160.0 160.0 160.0 170.0 170.0* 170.0* 170.0 170.0 170.0 170.0 170.0 160.0 160.0 160.0 160.0 150.0 150.0 150.0 140.0 140.0 140.0 140.0 130.0 130.0 130.0 130.0 130.0 130.0 130.0 130.0 140.0 140.0 140.0 140.0 150.0 150.0 150.0 160.0 160.0 160.0 160.0 170.0 170.0 170.0 170.0 170.0 170.0 170.0 170.0 160.0 160.0 160.0 160.0 150.0 150.0 150.0 140.0 140.0 140.0 130.0 130.0 130.0 130.0 130.0 130.0 130.0 130.0 130.0 130.0 130.0 140.0 140.0 140.0 140.0 140.0 140.0 140.0 140.0 140.0 140.0 150.0 150.0 150.0 150.0 150.0 140.0 140.0
140.0 140.0 140.0 140.0 140.0 140.0 140.0 130.0 130.0 130.0 130.0 130.0 130.0 130.0 130.0 130.0 130.0 130.0 140.0 140.0 140.0 140.0 150.0 150.0 150.0 160.0 160.0 160.0 170.0 170.0 170.0 170.0 170.0 170.0 170.0 170.0 170.0 160.0 160.0 160.0 160.0 150.0 150.0 150.0 140.0 140.0 140.0 140.0 130.0 130.0 130.0 130.0 130.0 130.0 130.0 130.0 140.0 140.0 140.0 140.0 150.0 150.0 150.0 160.0 160.0 160.0 170.0 170.0 170.0* 170.0 170.0 170.0 170.0 170.0 170.0 160.0 160.0 160.0 150.0 150.0 150.0 140.0 140.0 140.0 140.0 130.0 130.0 130.0 130.0 130.0 130.0 130.0 130.0 130.0 140.0 140.0 140.0 150.0 150.0 150.0
160.0 160.0 160.0 160.0 170.0 170.0 170.0 170.0 170.0 170.0 170.0 170.0 160.0 160.0 160.0 160.0 150.0 150.0 150.0 140.0 140.0 140.0 140.0 130.0 130.0 130.0 130.0 130.0 130.0 130.0 130.0 130.0 130.0 130.0 140.0 140.0 140.0 140.0 140.0 140.0 140.0 140.0 140.0 150.0 150.0 150.0 150.0 150.0 140.0 140.0 140.0 140.0 140.0 140.0 140.0 140.0 140.0 130.0 130.0 130.0 130.0 130.0 130.0 130.0 130.0 130.0 130.0 130.0 140.0 140.0 140.0 140.0 150.0 150.0 150.0 160.0 160.0 160.0 160.0 170.0 170.0 170.0 170.0 170.0 170.0 170.0 170.0 160.0 160.0 160.0 160.0 150.0 150.0 150.0 140.0 140.0 140.0 140.0 130.0 130.0
130.0 130.0 130.0 130.0 130.0 130.0 140.0 140.0 140.0 140.0 150.0 150.0 150.0 160.0 160.0 160.0 170.0 170.0* 170.0* 170.0 170.0 170.0 170.0 170.0 170.0 160.0 160.0 160.0 150.0 150.0 150.0 140.0 140.0 140.0 140.0 130.0 130.0 130.0 130.0 130.0 130.0 130.0 130.0 140.0 140.0 140.0 140.0 150.0 150.0 150.0 160.0 0.0 0.0 0.0 0.0 0.0 0.0 0.0 0.0 0.0 0.0 0.0 0.0 0.0 0.0 0.0 0.0 0.0 0.0 0.0 0.0 0.0 0.0 0.0 0.0 0.0 0.0 0.0 0.0 0.0 0.0 0.0 0.0 0.0 0.0 0.0 0.0 0.0 0.0 0.0 0.0 0.0 0.0 0.0 0.0 0.0 0.0 0.0 0.0 0.0
0.0 0.0 0.0 0.0 0.0 0.0 0.0 0.0 0.0 0.0 0.0 0.0 0.0 0.0 0.0 0.0 0.0 0.0 0.0 0.0 0.0 0.0 0.0 0.0 0.0 0.0 0.0 0.0 0.0 0.0 0.0 0.0 0.0 0.0 0.0 0.0 0.0 0.0 0.0 0.0 0.0 0.0 0.0 0.0 0.0 0.0 0.0 0.0 0.0 0.0 0.0 0.0 0.0 0.0 0.0 0.0 0.0 0.0 0.0 0.0 0.0 0.0 0.0 0.0 0.0 0.0 0.0 0.0 0.0 0.0 0.0 0.0 0.0 0.0 0.0 0.0 0.0 0.0 0.0 0.0 0.0 0.0 0.0 0.0 0.0 0.0 0.0 0.0 0.0 0.0 0.0 0.0 0.0 0.0 0.0 0.0 0.0 0.0 0.0 0.0
0.0 0.0 0.0 0.0 0.0 0.0 0.0 0.0 0.0 0.0 0.0 0.0 0.0 0.0 0.0 0.0 0.0 0.0 0.0 0.0 0.0 0.0 0.0 0.0 0.0 0.0 0.0 0.0 0.0 0.0 0.0 0.0 0.0 0.0 0.0 0.0 0.0 0.0 0.0 0.0 0.0 0.0 0.0 0.0 0.0 0.0 0.0 0.0 0.0 0.0 0.0 0.0 0.0 0.0 0.0 0.0 0.0 0.0 0.0 0.0 0.0 0.0 0.0 0.0 0.0 0.0 0.0 0.0 0.0 0.0 0.0 0.0 0.0 0.0 0.0 0.0 0.0 0.0 0.0 0.0 0.0 0.0 0.0 0.0 0.0 0.0 0.0 0.0 0.0 0.0 0.0 0.0 0.0 0.0 0.0 0.0 0.0 0.0 0.0 0.0
