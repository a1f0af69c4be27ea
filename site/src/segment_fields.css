/* The field goes below the chips when its hint wouldn't fit beside them. */
.stack :global(.multi-select input) { min-width: 8rem }
