.scene { display: block; width: 100%; height: 100%; overflow: visible; user-select: none; touch-action: pan-y pinch-zoom; -webkit-tap-highlight-color: transparent; }
