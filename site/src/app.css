.files { display: flex; flex-direction: column; height: 80dvh; overflow: hidden }
