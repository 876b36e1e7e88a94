.arrival { width: 26rem }
p { overflow-wrap: anywhere }
