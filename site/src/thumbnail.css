canvas { width: 100%; height: auto }
