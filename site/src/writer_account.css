.pen-name, .address { white-space: normal; overflow-wrap: anywhere }
.address { display: block; font-size: .8125rem }
