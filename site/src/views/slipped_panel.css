.skip {
  display: flex;
  flex-wrap: wrap;
  align-items: center;
  justify-content: space-between;
  gap: 8px;
  padding: 12px 14px;
  border: 1px dashed var(--ticked);
  border-radius: 10px;
}

.waiting:empty { display: none }
