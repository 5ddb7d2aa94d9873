.unread { flex-wrap: wrap; align-items: center; margin-bottom: 1rem }
