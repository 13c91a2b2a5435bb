// Writes a writer's folder of 60 made-up reference pictures to the current folder, and prints the
// options to draw each with. Half are photographs in JPEG, and half are maps and scans in PNG.
//
//     cc -O2 make_load.c -o make_load -ljpeg -lpng -lm && ./make_load > runs.txt
#include <math.h>
#include <stdint.h>
#include <stdio.h>
#include <stdlib.h>
#include <string.h>

#include <jpeglib.h>
#include <png.h>

static uint32_t hash(uint32_t x, uint32_t y, uint32_t seed) {
  uint32_t h = x * 0x9E3779B1u ^ y * 0x85EBCA77u ^ seed * 0xC2B2AE3Du;
  h = (h ^ h >> 15) * 0x2C1B3C6Du;
  h = (h ^ h >> 12) * 0x297A2D39u;
  return h ^ h >> 15;
}

static float speck(int x, int y, int seed) { return hash(x, y, seed) / 2147483648.0f - 1; }

// Smooth noise from -1 to 1, whose features are about `size` pixels across.
static float noise(int x, int y, float size, int seed) {
  float u = x / size, v = y / size;
  int i = u, j = v;
  u -= i, v -= j;
  u = u * u * (3 - 2 * u), v = v * v * (3 - 2 * v);
  return (speck(i, j, seed) * (1 - u) + speck(i + 1, j, seed) * u) * (1 - v) +
         (speck(i, j + 1, seed) * (1 - u) + speck(i + 1, j + 1, seed) * u) * v;
}

// Divides the picture into regions with ragged borders.
static int region(int x, int y, float size, int seed) {
  float height = noise(x, y, size, seed) + 0.4f * noise(x, y, size / 3.1f, seed + 1) +
                 0.1f * noise(x, y, size / 11, seed + 2);
  return (int)(3 * height + 8) * 8 + (int)(1.5f * noise(x, y, size * 1.3f, seed + 3) + 4);
}

static uint8_t byte(float value) { return value < 0 ? 0 : value > 255 ? 255 : value; }

// Objects with their own color and texture, under uneven light, with a sensor's grain.
static void photo_pixel(int x, int y, int width, int seed, uint8_t *rgb) {
  int object = region(x, y, width / 3.0f, seed);
  float rough = fabsf(speck(object, 9, seed)), texture = 0;
  for (float size = 2.5f, amount = 11; size < 300; size *= 3, amount *= 1.25f)
    texture += amount * noise(x, y, size, seed + object);
  float light = 120 + 55 * speck(object, 8, seed) + 40 * noise(x, y, width / 5.0f, seed + 5) +
                (0.08f + rough) * texture + 3 * speck(x, y, seed);
  for (int c = 0; c < 3; c++) {
    float tint = 0.27f * speck(object, c, seed) + 0.1f * rough * noise(x, y, 90, seed + c);
    rgb[c] = byte(light * (1 + tint) + 3 * noise(x, y, 3, seed + 7 + c));
  }
}

static int write_photo(const char *name, int n, int width, int height) {
  struct jpeg_compress_struct jpeg;
  struct jpeg_error_mgr errors;
  jpeg.err = jpeg_std_error(&errors);
  jpeg_create_compress(&jpeg);
  FILE *file = fopen(name, "wb");
  jpeg_stdio_dest(&jpeg, file);
  jpeg.image_width = width, jpeg.image_height = height;
  jpeg.input_components = 3, jpeg.in_color_space = JCS_RGB;
  jpeg_set_defaults(&jpeg);
  jpeg_set_quality(&jpeg, 85 + n * 7 % 11, TRUE);
  if (n % 3 == 1) jpeg.comp_info[0].v_samp_factor = 1;
  if (n % 15 == 4) jpeg.comp_info[0].h_samp_factor = 1;
  if (n % 4 == 3) jpeg_simple_progression(&jpeg);
  if (n % 8 == 2) jpeg.restart_in_rows = 1;
  jpeg.optimize_coding = n % 8 == 4;
  jpeg_start_compress(&jpeg, TRUE);

  int orientation = n % 7 == 1 ? 6 : n % 7 == 5 ? 8 : n == 9 ? 3 : 1;
  uint8_t exif[32] = "Exif\0\0II*\0\10\0\0\0\1\0\22\1\3\0\1\0\0";
  exif[24] = orientation;
  jpeg_write_marker(&jpeg, JPEG_APP0 + 1, exif, sizeof exif);

  uint8_t *line = malloc(3 * width);
  for (int y = 0; y < height; y++) {
    for (int x = 0; x < width; x++) photo_pixel(x, y, width, 100 * n, line + 3 * x);
    jpeg_write_scanlines(&jpeg, &line, 1);
  }
  jpeg_finish_compress(&jpeg);
  fclose(file);
  free(line);
  return orientation;
}

// Flat countries or paper in colors 4 and up, with borders, roads, a grid and lettering below 4.
static int map_color(int x, int y, int width, int seed, int is_scan) {
  int has_text = is_scan ? y % 40 < 18 && noise(x, y / 40 * 99, 60, seed) > -0.5f
                         : hash(x / 120, y / 18, seed) % 40 == 0;
  if (has_text && x % 14 < 10 && hash(x / 2, y / 6, seed) % 3 == 0) return 0;
  float size = width / (is_scan ? 1.0f : 4.0f);
  int here = region(x, y, size, seed);
  if (here != region(x + 2, y, size, seed) || here != region(x, y + 2, size, seed)) return 1;
  if (is_scan) return 4 + here % 2;
  if (fabsf(noise(x, y, width / 7.0f, seed + 9)) < 12.0f / width) return 2;
  if (x % 250 == 0 || y % 250 == 0) return 3;
  return 4 + hash(here, 0, seed) % 20;
}

static void write_map(const char *name, int n, int width, int height) {
  png_color palette[24] = {{20, 20, 20}, {90, 70, 60}, {200, 50, 40}, {110, 140, 190}};
  for (int i = 4; i < 24; i++)
    palette[i] = (png_color){205 + 45 * speck(i, 0, n), 210 + 40 * speck(i, 1, n),
                             185 + 60 * speck(i, 2, n)};
  int channels = (int[]){3, 1, 4}[n % 3];
  int type = (int[]){PNG_COLOR_TYPE_RGB, PNG_COLOR_TYPE_PALETTE, PNG_COLOR_TYPE_RGBA}[n % 3];
  png_structp png = png_create_write_struct(PNG_LIBPNG_VER_STRING, 0, 0, 0);
  png_infop info = png_create_info_struct(png);
  FILE *file = fopen(name, "wb");
  png_init_io(png, file);
  png_set_IHDR(png, info, width, height, 8, type, 0, 0, 0);
  if (channels == 1) png_set_PLTE(png, info, palette, 24);
  png_write_info(png, info);

  uint8_t *line = malloc(4 * width + 4);
  for (int y = 0; y < height; y++) {
    for (int x = 0; x < width; x++) {
      int index = map_color(x, y, width, 100 * n, n % 4 == 3);
      png_color color = palette[index];
      uint8_t pixel[4] = {channels == 1 ? index : color.red, color.green, color.blue,
                          index % 7 == 6 ? 0 : index % 7 == 5 ? 160 : 255};
      memcpy(line + channels * x, pixel, 4);
    }
    png_write_row(png, line);
  }
  png_write_end(png, info);
  fclose(file);
  free(line);
}

static void print_run(const char *name, int n, int width, int height) {
  int columns = 80 + 20 * (hash(n, 1, 1) % 9);
  int rows = (height * columns + width) / (2 * width);
  const char *colors = n % 13 == 6 ? "16" : hash(n, 2, 1) % 2 ? "256" : "true";
  int least = rows * (columns + (n % 13 == 6 ? 9 : 14));
  printf("%s -w %d -c %s -b %d\n", name, columns, colors, (int)(least * (3 + speck(n, 3, 1))));
}

int main(void) {
  int photos[][2] = {{4032, 3024}, {4608, 3456}, {5184, 3456}, {5472, 3648}, {6000, 4000}};
  int maps[][2] = {{1200, 900},  {1920, 1080}, {1700, 2200}, {2560, 1920},
                   {2480, 3508}, {3600, 2400}, {4000, 3000}};
  char name[32];
  for (int n = 0; n < 30; n++) {
    int *size = photos[n % 5];
    sprintf(name, "photo%02d.jpg", n);
    int is_turned = write_photo(name, n, size[0], size[1]) > 4;
    print_run(name, n, size[is_turned], size[!is_turned]);

    size = maps[n % 7];
    sprintf(name, "map%02d.png", n);
    write_map(name, n, size[0], size[1]);
    print_run(name, 30 + n, size[0], size[1]);
  }
}
