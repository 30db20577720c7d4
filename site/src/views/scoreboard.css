.scoreboard { display: grid; grid-template-columns: 1fr 1fr 1.5fr 1fr; gap: 10px 20px; margin: 0 }
.score { padding-left: 12px; border-left: 2px solid #ffffff26 }
dt { color: #d5d2cb; font-size: 0.8rem; font-weight: 600 }
dd { margin: 0; color: inherit }
.now { display: flex; flex-wrap: wrap; align-items: center; gap: 0 8px }
.now b { font-size: 1.5rem; line-height: 1.25; font-variant-numeric: tabular-nums }
.alarm b { color: #ff9d8f }
.before { color: #aeaba4; font-size: 0.75rem }

.change { padding: 0 7px; border-radius: 99px; font-size: 0.78rem; font-weight: 700 }
.better { background: #1f4d35; color: #9cf0bd }
.worse { background: #5c2620; color: #ffc0b7 }

@media (width < 720px) {
  .scoreboard { grid-template-columns: 1.15fr 1fr }
  .now b { font-size: 1.2rem }
}
