h2, .offer { overflow-wrap: anywhere }
.offer p { margin: 0; font-weight: normal; white-space: pre-line }
