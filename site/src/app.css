.workbench {
  display: flex;
  flex-direction: column;
  gap: 12px;
  box-sizing: border-box;
  max-width: 1640px;
  margin: 0 auto;
  padding: 12px 20px 16px;
}

.halves { display: grid; grid-template-columns: minmax(0, 1fr); gap: 12px }
.halves > section { display: flex; flex-direction: column; overflow: hidden }
.files { height: max(32rem, 80dvh) }

/* With room for both halves, the page fills the window and each half scrolls by itself. */
@media (min-width: 1000px) {
  .workbench { height: max(44rem, 100dvh) }
  .halves { flex: 1; grid-template: minmax(0, 1fr) / minmax(0, 4fr) minmax(0, 3fr); min-height: 0 }
  .files { height: auto }
}

@media (max-width: 600px) {
  .workbench { padding: 10px }
}
