/* A long list scrolls, so that the summary and the buttons stay in view. */
textarea { height: 14rem; field-sizing: fixed }
