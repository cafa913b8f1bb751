.unread { display: grid; gap: 0.6rem; margin-top: 1rem; }
