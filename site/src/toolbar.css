.toolbar { display: flex; align-items: center; gap: 0.25rem }
.segmented { margin-inline-end: auto }
