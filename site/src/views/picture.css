svg { display: block; width: 100%; max-height: var(--picture-height); padding: 2%; }
