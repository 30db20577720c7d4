section { padding: 14px 16px }
.link { text-align: left }
