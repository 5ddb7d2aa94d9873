.find-actions { display: flex; justify-content: end; align-items: center; gap: 0.25rem }
