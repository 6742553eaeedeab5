textarea { width: 100%; overflow-wrap: anywhere; }
