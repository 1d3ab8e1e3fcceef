.address { display: block; font-size: .8125rem; overflow-wrap: anywhere }
