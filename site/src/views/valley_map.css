.map {
  position: relative;
  container-type: inline-size;
  aspect-ratio: 5 / 4;
  border-radius: 18px;
  overflow: hidden;
  background: #b5d388;
}

canvas { position: absolute; inset: 0; width: 100%; height: 100%; }
