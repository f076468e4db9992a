.splat { fill: #80603c }
.plates { fill: #c9b08a }
.plates > :nth-child(2n) { fill: #c3a981 }
.plates > :nth-child(3n) { fill: #cfb894 }
