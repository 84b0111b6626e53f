<svg class="glyphs" width="0" height="0" aria-hidden="true">
<!-- Drawn as paths, so that a book needs no music font. Staff lines are 10 apart, and each sign's origin is on the line or space that it marks. -->
<defs>
<g id="treble">
<path fill="none" stroke="#000" stroke-width="1.3" stroke-linecap="round" d="M0 6C-7 3-6-9 2-9C13-9 15 10 1 10C-13 10-18-4-6-15C1-21 7-26 7-35C7-39 6-43 4-45C-1-42-3-33-2-26L5 17C6 27-5 28-6 21"/>
<path d="M-3.5 2C-6-3-3-9 2-9C10-9 14 2 7 8.5C11 3 8-5 2-5C-2-5-4.5-2-3.5 2ZM-7 8C-15 3-15-7-6-15C1-21 7-26 7-35C9-25 3-18-4-12C-11-6-12 2-7 8ZM4-45C6-43 7-39 7-35C6-41 1-40-2-31C-2-37 0-42 4-45Z"/>
<circle cx="-2.8" cy="20" r="3.6"/>
</g>
<g id="bass">
<path d="M-12 0C-12-6-7-10-1-10C6-10 10-5 10 1C10 12 0 19-12 24L-12.5 23C-3 18 5 12 5 1C5-5 3-8.8-1.5-8.8C-6-8.8-9-6-9.5-2Z"/>
<circle cx="-8.3" cy="0" r="3.8"/><circle cx="14" cy="-5" r="1.9"/><circle cx="14" cy="5" r="1.9"/>
</g>
<g id="c-half">
<path d="M-12 0V-20H-7.5V0ZM-5.5 0V-20H-4.2V0ZM-4.5 0C-2-2 0-5 0.5-9C1.5-4 8-2 8-11C8-17 6.5-19 4-19C2-19 0-18-1-16L-2-16C-1-19 2-20.2 5-20.2C10-20.2 13-16 13-11.5C13-4 6-1.5 2-4.5C1-2 0-1-1 0Z"/>
<circle cx="0.6" cy="-15" r="2.7"/>
</g>
<g id="c-clef"><use href="#c-half"/><use href="#c-half" transform="scale(1 -1)"/></g>
<path id="sharp" d="M-2.4-12H-1.3V13.5H-2.4ZM1.3-13.5H2.4V12H1.3ZM-4.5-4.5L4.5-7.5V-4.5L-4.5-1.5ZM-4.5 4.5L4.5 1.5V4.5L-4.5 7.5Z"/>
<path id="flat" fill-rule="evenodd" d="M-4-18H-2.8V-3.5C0-6.5 4.5-6 4.5-2C4.5 1 0 4-4 6.5ZM-2.8-1.8V4C0 2 1.8 0 1.8-2C1.8-4.5-1-4-2.8-1.8Z"/>
<path id="natural" fill-rule="evenodd" d="M-3.2-13H-2.1V-5L3.2-6.5V13H2.1V5L-3.2 6.5ZM-2.1-2V3.2L2.1 2V-3.2Z"/>
<path id="double-sharp" d="M-4.5-4.5H-1.5L-1.2-2L0-1L1.2-2L1.5-4.5H4.5V-1.5L2-1.2L1 0L2 1.2L4.5 1.5V4.5H1.5L1.2 2L0 1L-1.2 2L-1.5 4.5H-4.5V1.5L-2 1.2L-1 0L-2-1.2L-4.5-1.5Z"/>
<ellipse id="head" rx="6.6" ry="4.4" transform="rotate(-22)"/>
</defs>
</svg>
