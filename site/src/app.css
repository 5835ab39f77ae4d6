.files { display: flex; flex-direction: column; height: 80dvh; overflow: hidden }

.workbench { display: grid; gap: 14px; max-width: 1560px; margin: 0 auto; padding: 14px 20px 20px }
