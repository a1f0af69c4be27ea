/* The delay keeps a quick answer from flickering. */
.stale { opacity: 0.5; transition: opacity 0.15s 0.2s }
