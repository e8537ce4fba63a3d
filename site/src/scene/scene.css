.stage {
  position: relative;
  user-select: none;
}

.stage > svg {
  position: absolute;
  inset: 0;
  width: 100%;
  height: 100%;
}

.house-1 { --brick: #9a5148; --door: #2c6b63; --skin: #f5c6a0 }
.house-2 { --brick: #84607f; --door: #9e3340; --skin: #c98d62 }
.house-3 { --brick: #a5704d; --door: #2f4d94; --skin: #fad3b6 }
.house-4 { --brick: #5c7387; --door: #8a5a17; --skin: #b97c55 }
.house-5 { --brick: #96485a; --door: #27394f; --skin: #f0bb94 }
.house-6 { --brick: #7b7658; --door: #6a3579; --skin: #dda477 }
