aside { padding: 14px 16px 16px; overflow-y: auto; font-size: 0.9rem; outline: none }

/* With no room beside the calendar, a selection rises from the bottom once the drag is over. */
@media screen and (width < 1100px) {
  .has-selection { position: fixed; inset: auto 0 0; border-radius: 14px 14px 0 0; z-index: 5; max-height: 46dvh; box-shadow: 0 -6px 24px #0003; transition: translate 200ms 50ms }
  .has-selection.tucked { translate: 0 100dvh; transition: none }
}
