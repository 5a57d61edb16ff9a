.dealing { display: grid; grid-template-columns: 2.75rem minmax(0, 1fr); gap: 0.4rem 0.6rem; align-items: center; padding-top: 0.6rem; border-top: 1px dashed #c9b38c }
.dealing .note, .dealing :global(button) { grid-column: 1 / -1 }
.dealing p { font-size: 0.86rem; line-height: 1.3 }
.done { color: var(--faded); font-size: 0.86rem }
