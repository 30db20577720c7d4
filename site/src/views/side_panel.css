aside { padding: 14px 16px 16px; font-size: 0.9rem; outline: none }
