.board {
  --rider-delay: 0ms;
  --taxi-delay: 70ms;
  display: block;
  width: 100%;
  border-radius: 14px;
  background: #343754;
  touch-action: manipulation;
  user-select: none;
  -webkit-tap-highlight-color: transparent;
}
.rewinding { --rider-delay: 70ms; --taxi-delay: 0ms; }
