.known-decoy {
  color: #d9d4c7;
  stroke: currentColor;
  stroke-width: 0.05;
}

.known-edge {
  fill: none;
  stroke: #d99400;
  stroke-width: 0.2;
  stroke-dasharray: 0 0.35;
  stroke-linecap: round;
}

.hinting {
  display: flex;
  align-items: center;
  gap: 0.8rem;
  height: 2.6rem;
}

button {
  flex: none;
}

p {
  margin: 0;
  font-size: 0.9rem;
  line-height: 1.25;
}
