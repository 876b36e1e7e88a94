.target { fill: transparent; outline: none; cursor: pointer; -webkit-tap-highlight-color: transparent }
@media (hover: hover) { .target:hover { fill: #ffffff1c } }
