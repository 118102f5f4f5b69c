svg {
  position: absolute;
  height: auto;
  fill: none;
  stroke: #9db2ff;
  stroke-width: 2;
  stroke-linecap: round;
  opacity: 0.17;
  animation: drift 26s ease-in-out infinite alternate;
}

.puff { fill: #4258b8 }
.high { top: 5%; left: 2%; width: 24% }
.middle { top: 34%; right: -2%; width: 19%; scale: -1 1; animation-delay: -12s }
.low { bottom: 3%; left: 5%; width: 32%; animation-delay: -20s }

@keyframes drift { to { translate: 12% } }
