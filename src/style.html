<style>
@page { margin: 12mm }
body { font: 11pt sans-serif; color: #000; background: #fff; max-width: 184mm; margin: 0 auto }
section + section { break-before: page }
h2 { font-size: 13pt; margin: 0 0 2mm; overflow-wrap: anywhere }
.cutout { display: block; margin: 6mm 0; break-inside: avoid }
.challenge { display: inline-block; vertical-align: top; width: 78mm; margin: 1mm; padding: 4mm;
  border: 0.3mm solid; text-align: center; break-inside: avoid }
.challenge svg { width: 64mm; height: 64mm }
.challenge p { margin: 1mm 0 0 }
.answer { margin: 0 0 6mm; break-inside: avoid }
figure { display: inline-block; vertical-align: middle; margin: 0; text-align: center }
figure svg { width: 23mm; height: 23mm }
</style>
