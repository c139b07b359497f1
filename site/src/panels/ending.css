.ending { --star-size: 3.4rem; text-align: center }
.row { justify-content: center }
