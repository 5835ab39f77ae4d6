li > div { display: flex; flex-wrap: wrap; align-items: center; gap: 0 12px; overflow-wrap: anywhere }
.status { white-space: normal }
