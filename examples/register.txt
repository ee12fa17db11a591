# A brand's name, a colon, and then its strokes.
Flying V: 0,4 1,4 3,0 5,4 6,4
Plain F: 0,0 0,4 3,4; 0,2 2,2
Lazy E: 0,3 0,0 4,0 4,3; 2,0 2,2
Diamond: 2,0 4,2 2,4 0,2 2,0
Window: 0,0 3,0 3,4 0,4 0,0; 0,2 3,2
Rafter T: 0,4 2,6 4,4; 1,3 3,3; 2,3 2,0
Bar K: 0,0 0,4; 2,4 0,2 2,0; -1,5 3,5
