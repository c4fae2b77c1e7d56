<svg xmlns="http://www.w3.org/2000/svg" width="100" height="300">
  <path d="M40 4l-5 15 M60 48l-5 15 M21 83l-5 15 M61 131l-7 21 M17 167l-9 27 M78 210l-7 21 M32 259l-5 15" stroke="#9db8e8" stroke-opacity="0.17" stroke-linecap="round"/>
</svg>
