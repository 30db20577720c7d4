.area { position: absolute; pointer-events: none }
