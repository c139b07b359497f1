.ending { --star-size: min(3.4rem, 17vw); text-align: center }
.row { justify-content: center }
