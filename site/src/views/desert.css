.desert { cursor: grab; touch-action: pinch-zoom; user-select: none; }
