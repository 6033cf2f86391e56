.pencil {
  position: absolute;
  z-index: 1;
  top: -5%;
  left: -3%;
  width: 106%;
  height: auto;
  overflow: visible;
  fill: none;
  stroke: #ff3526;
  stroke-linecap: round;
  stroke-width: 4.2;
  filter: drop-shadow(0 1px 1px rgb(0 0 0 / 0.6));
  pointer-events: none;
}

@media (prefers-reduced-motion: no-preference) {
  .fresh path {
    stroke-dasharray: 1 2;
    animation: circle 0.28s ease-in-out backwards;
  }
}

@keyframes circle {
  from { stroke-dashoffset: 1.05 }
}
