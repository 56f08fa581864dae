.segmented { display: grid; grid-template-columns: 1fr 1fr; width: 100% }
.caption { margin-bottom: -6px; font-weight: 500 }
