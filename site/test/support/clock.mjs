// This runs in the page. It's January 8, 2027, until a script sets the tab's `daysPassed`.
export function setClock() {
  if (location.protocol !== "http:") return;
  const realNow = Date.now;
  const shift = new Date(2027, 0, 8, 12) - realNow();
  Date.now = () => realNow() + shift + (sessionStorage.daysPassed ?? 0) * 86_400_000;
}
